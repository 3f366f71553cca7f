hill Angus 0 0 1 -9
hill Bruce 0 0 1 -9
hill Clover 0 0 2 -9
hill Daisy 0 0 2 -9
