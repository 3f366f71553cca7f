hill Ember Angus Clover 1 -9
hill Fern Angus Daisy 2 -9
hill Daisy 0 0 2 -9
