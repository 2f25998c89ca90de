Bidder,Ref,Note,Drawing,Location,Count,Length,Width,Depth,Deduct
Marlow Construction,M50.1,The link is hatched as vinyl on A-140.,A-140,Class 1,1,7.80,7.00,,
,,,A-140,Class 2,1,7.80,7.00,,
,,,A-140,Class 3,1,7.80,7.00,,
,,,A-140,Corridor,1,23.80,1.86,,
,,,A-140,Link,1,6.00,2.40,,
Hartley & Webb,F10.1,We make this a good deal less. Taken from the revision C elevations.,A-201,N elevation,1,24.40,,3.30,
,,,A-201,S elevation,1,24.40,,3.30,
,,,A-202,E elevation,1,9.60,,3.30,
,,,A-202,W elevation,1,9.60,,3.30,
,,,A-203,Link,2,6.00,,3.00,
,,,A-201,W1,6,2.40,,1.50,yes
,,,A-201,W2,4,1.20,,0.90,yes
,,,A-202,Window W4,1,3.60,,2.10,yes
,,,A-201,D1,3,1.02,,2.10,yes
Marlow Construction,F10.1,,A-201,North wall,1,24.40,,3.30,
,,,A-201,South wall,1,24.40,,3.30,
,,,A-202,East gable wall,1,9.60,,3.30,
,,,A-202,West gable wall,1,9.60,,3.30,
,,,A-203,Link corridor walls,2,6.00,,2.70,
,,,A-201,Windows W01,6,2.40,,1.50,yes
,,,A-202,W04,1,3.60,,2.10,yes
,,,A-201,Doors D01,3,1.02,,2.10,yes
Okafor Building,E10.1,"Section 3 deepens the north trench beside the oak, and the link has two sides.",S-100,N trench,1,24.70,0.60,1.25,
,,,S-100,S trench,1,24.70,0.60,0.85,
,,,S-100,E trench,1,8.70,0.60,0.85,
,,,S-100,W trench,1,8.70,0.60,0.85,
,,,S-100,Link,2,6.00,0.60,0.85,
,,,S-100,Spine wall trench,1,23.50,0.45,0.60,
Okafor Building,J42.1,This looks low to us.,A-110,Main roof,1,24.40,9.60,,
,,,A-110,Link roof,1,6.00,3.00,,
,,,A-203,Roof to link,1,6.00,3.00,,
Hartley & Webb,L20.1,The door schedule shows a third store.,A-602,Classrooms,3,,,,
,,,A-602,Stores,3,,,,
,,,A-602,Accessible WC,1,,,,
