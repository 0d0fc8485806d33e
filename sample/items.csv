order,sku,quantity,price
1041,R100,1,3.20
1041,M200,2,1.60
1041,T400,4,0.65
1042,R100,2,3.20
1042,L500,1,1.40
1043,R100,1,3.20
1043,E300,1,3.40
1044,R100,1,2.90
1044,T400,2,0.65
1045,R100,1,3.20
1046,R100,1,3.20
1046,M200,2,1.60
1046,B600,1,2.90
1047,R100,2,3.20
1047,E300,1,3.40
1048,R100,1,3.20
1048,T400,3,0.65
1049,R100,1,3.20
1049,L500,2,1.40
1050,R100,1,3.20
1051,R100,1,3.20
1052,R100,1,3.20
1052,B600,1,2.90
1053,B600,2,2.90
1053,L500,1,1.40
