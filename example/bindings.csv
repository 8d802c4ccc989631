library,journal,binding,contents
Ashford,soil,31001,v.1-2
Ashford,soil,31002,v.3/4
