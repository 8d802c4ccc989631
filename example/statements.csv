library,journal,statement
Ashford,soil,"volumes 1 to 5, lacking 2 number 3"
Elmwood,land,v.5 incomplete; v.6 no.1-5
