journal,title,continues,volume,year,issues
soil,Soil Notes,,1,1941,1-4
soil,,,2,1942,"1, 2/3, 4, suppl.1"
soil,,,3/4,1943/44,1-2
land,Land Research,soil,5,1946,1-4
land,,,6,1947,1-4
