// Reads the machine-readable lines of a travel document, as ICAO Doc 9303 lays them out.
