sku,name,kind,size,price,on_shelf,suits,aisle
R100,Golden Field Basmati,rice,1 kg,3.20,0,vegan; vegetarian; gluten-free; nut-free; halal,4A
R101,Golden Field Basmati,rice,500 g,1.75,5,vegan; vegetarian; gluten-free; nut-free; halal,4A
R102,Little Paddy Basmati,rice,250 g,0.95,6,vegan; vegetarian; gluten-free; nut-free; halal,4A
R110,Monsoon Basmati,rice,1 kg,3.00,1,vegan; vegetarian; gluten-free; halal; kosher,4A
R120,Everyday Long Grain,rice,1 kg,1.90,3,vegan; vegetarian; halal,4B
R121,Everyday Long Grain,rice,2 kg,3.50,1,vegan; vegetarian; halal,4B
R130,Old Mill Brown Rice,rice,750 g,2.60,1,vegan; vegetarian; nut-free,4B
R140,Chef's Chicken Pilau,rice,500 g,1.50,4,nut-free,4C
M200,Meadow Oat Drink,plant milk,1 l,1.60,2,vegan; vegetarian; nut-free; halal,7A
M201,Meadow Oat Drink,plant milk,500 ml,0.95,2,vegan; vegetarian; nut-free; halal,7A
M210,Orchard Almond Drink,plant milk,1 l,1.80,6,vegan; vegetarian; gluten-free; halal,7A
E300,Hilltop Eggs,eggs,12,3.40,0,vegetarian; gluten-free; nut-free; halal,8C
E301,Hilltop Eggs,eggs,6,1.85,5,vegetarian; gluten-free; nut-free; halal,8C
T400,Sunny Chopped Tomatoes,tinned tomatoes,400 g,0.65,40,vegan; vegetarian; gluten-free; nut-free; halal; kosher,3B
L500,Harvest Red Lentils,lentils,500 g,1.40,12,vegan; vegetarian; gluten-free; halal,4D
B600,Bakehouse Sourdough,bread,800 g,2.90,9,vegan; vegetarian; nut-free,1A
