order,customer,departs,diet
1041,Tom Becker,17:10,
1042,Priya Nair,17:10,vegetarian
1043,Lena Fischer,17:20,
1044,Omar Farouk,17:20,halal
1045,Amira Haddad,17:30,gluten-free
1046,Noah Williams,17:30,nut-free
1047,Grace Okafor,17:40,gluten-free; nut-free
1048,Miriam Levy,17:40,kosher
1049,Mateo Alvarez,17:50,vegan
1050,Chen Wei,17:50,
1051,Sofia Rossi,18:00,gluten-free
1052,Ben Carter,18:00,
1053,Hana Sato,18:10,vegetarian
