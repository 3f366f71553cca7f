hill Angus
hill Bruce
hill Clover
hill Daisy
