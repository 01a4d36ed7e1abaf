# Station Floors Pulled Apart

`floors` reads a description of a station, such as examples/harbour-cross.station.
