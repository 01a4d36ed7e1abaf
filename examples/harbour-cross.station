# An interchange between two lines, on a day when one of its elevators is being repaired.
station Harbour Cross

floor G: Street
  outside Market Street
  outside Station Square
  outside Ferry Pier

floor B1: Concourse
  outside West Ticket Hall
  outside Arcade
  outside East Ticket Hall
  inside West Concourse
  inside East Concourse

floor B2: Harbour Line
  inside Platform 1
  inside Platform 2
  inside Transfer Hall

floor B3: Airport Line
  inside Lower Hall
  inside Platform 3
  inside Platform 4

passage Market Street - Station Square
passage Station Square - Ferry Pier
stairs Market Street - West Ticket Hall
escalator Ferry Pier - East Ticket Hall
elevator Elevator A: Station Square - Arcade

passage West Ticket Hall - Arcade
passage Arcade - East Ticket Hall
gate West Gates: West Ticket Hall - West Concourse
gate East Gates: East Ticket Hall - East Concourse
turnstile Arcade Turnstile: Arcade - East Concourse

stairs West Concourse - Platform 1
escalator Platform 1 -> West Concourse
elevator Elevator B: West Concourse - Platform 1
passage Platform 1 - Transfer Hall
passage Platform 2 - Transfer Hall
escalator East Concourse -> Transfer Hall

stairs Transfer Hall - Lower Hall
elevator Elevator C: East Concourse - Lower Hall
elevator Elevator D: Transfer Hall - Lower Hall
passage Lower Hall - Platform 3
passage Lower Hall - Platform 4

closed Elevator D

journey Platform 1 -> Platform 3
journey Market Street -> Platform 4
journey Platform 2 -> Ferry Pier
