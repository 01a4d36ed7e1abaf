# A three-line interchange of an ordinary big-city size.
station Central Junction

floor 2F: Elevated line
  inside Platform 7 (Coast Line northbound)
  inside Platform 8 (Coast Line southbound)

floor G: Street
  outside North Entrance
  outside South Entrance
  outside Bus Terminal
  outside Taxi Rank
  outside Main Hall
  outside Ticket Office
  inside Coast Line Concourse

floor B1: Concourse
  outside North Hall
  outside South Hall
  outside Shopping Arcade
  outside Toilets
  inside North Concourse
  inside South Concourse
  inside Central Corridor

floor B2: Red Line
  inside Platform 1
  inside Platform 2
  inside Red Line Mezzanine

floor B3: Interchange
  inside Interchange Hall
  inside Long Tunnel

floor B4: Blue Line
  inside Platform 3
  inside Platform 4
  inside Blue Line Lobby

passage North Entrance - Main Hall
passage South Entrance - Main Hall
passage Bus Terminal - South Entrance
passage Taxi Rank - North Entrance
passage Ticket Office - Main Hall
turnstile Coast Gates: Main Hall - Coast Line Concourse
gate Coast Wide Gate: Main Hall - Coast Line Concourse
stairs Coast Line Concourse - Platform 7 (Coast Line northbound)
stairs Coast Line Concourse - Platform 8 (Coast Line southbound)
elevator Lift 7: Coast Line Concourse - Platform 7 (Coast Line northbound)
elevator Lift 8: Coast Line Concourse - Platform 8 (Coast Line southbound)
stairs North Entrance - North Hall
stairs South Entrance - South Hall
escalator E1: Main Hall -> Shopping Arcade
escalator E2: Shopping Arcade -> Main Hall
elevator Lift 1: Main Hall - Shopping Arcade
passage North Hall - Shopping Arcade
passage South Hall - Shopping Arcade
passage Toilets - Shopping Arcade
turnstile North Gates: North Hall - North Concourse
turnstile South Gates: South Hall - South Concourse
gate South Wide Gate: South Hall - South Concourse
passage North Concourse - Central Corridor
passage South Concourse - Central Corridor
stairs Transfer Stairs: Coast Line Concourse - Central Corridor
escalator E3: Central Corridor -> Red Line Mezzanine
escalator E4: Red Line Mezzanine -> Central Corridor
stairs North Concourse - Platform 1
stairs South Concourse - Platform 2
passage Platform 1 - Red Line Mezzanine
passage Platform 2 - Red Line Mezzanine
elevator Lift 2: Central Corridor - Red Line Mezzanine - Interchange Hall
stairs Red Line Mezzanine - Interchange Hall
passage Interchange Hall - Long Tunnel
escalator E5: Long Tunnel -> Blue Line Lobby
escalator E6: Blue Line Lobby -> Long Tunnel
elevator Lift 3: Long Tunnel - Blue Line Lobby
passage Blue Line Lobby - Platform 3
passage Blue Line Lobby - Platform 4

closed E4

journey Platform 3 -> Platform 7 (Coast Line northbound)
journey Bus Terminal -> Platform 1
journey Platform 1 -> Platform 2
