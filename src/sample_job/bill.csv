Ref,Section,Description,Unit,Drawing,Location,Count,Length,Width,Depth,Deduct
D20.1,Groundworks,"Strip topsoil, average 150 mm deep, and store on site",m2,C-010,Classroom block,1,26.40,11.60
,,,,C-010,Link corridor,1,8.00,4.40
D20.2,Groundworks,"Excavate foundation trenches, not exceeding 2 m deep",m3,S-100,North trench,1,24.70,0.60,1.10
,,,,S-100,South trench,1,24.70,0.60,1.10
,,,,S-100,East trench,1,8.70,0.60,1.10
,,,,S-100,West trench,1,8.70,0.60,1.10
,,,,S-100,Link corridor,2,6.00,0.60,1.10
E10.1,Concrete,"Trench fill foundations, GEN3, poured against earth",m3,S-100,North trench,1,24.70,0.60,0.85
,,,,S-100,South trench,1,24.70,0.60,0.85
,,,,S-100,East trench,1,8.70,0.60,0.85
,,,,S-100,West trench,1,8.70,0.60,0.85
,,,,S-100,Link corridor,1,6.00,0.60,0.85
E10.2,Concrete,"Reinforced ground slab, RC30, 175 mm thick",m3,S-110,Classroom block,1,23.80,9.00,0.175
,,,,S-110,Link corridor,1,6.00,2.40,0.175
F10.1,Masonry,"Facing brickwork, half brick thick, in stretcher bond, to the outer leaf",m2,A-201,North wall,1,24.40,,3.30
,,,,A-201,South wall,1,24.40,,3.30
,,,,A-202,East wall,1,9.60,,3.30
,,,,A-202,West wall,1,9.60,,3.30
,,,,A-203,Link corridor,2,6.00,,2.70
,,,,A-203,East elevation,1,9.60,,3.30
,,,,A-201,Window W1,6,2.40,,1.50,yes
,,,,A-201,Window W2,4,1.20,,0.90,yes
,,,,A-201,Door D1,3,1.02,,2.10,yes
F10.2,Masonry,"Dense concrete blockwork, 140 mm thick, to partitions",m2,A-101,Between classrooms,2,7.00,,3.15
,,,,A-101,Corridor wall,1,23.80,,3.15
,,,,A-101,Stores and WCs,4,2.60,,3.15
,,,,A-101,Door D3,6,1.01,,2.10,yes
J42.1,Roofing,Single-ply membrane on 160 mm tapered insulation,m2,A-110,Main roof,1,24.40,9.60
,,,,A-110,Link roof,1,6.00,3.00
,,,,A-110,Rooflights,3,1.20,1.20,,yes
J42.2,Roofing,"Powder-coated aluminium coping, 450 mm girth",m,A-110,Long parapets,2,24.40
,,,,A-110,End parapets,2,9.60
L10.1,Windows and doors,"Aluminium window W1, 2400 × 1500 mm, double glazed",nr,A-601,Classroom 1,2
,,,,A-601,Classroom 2,2
,,,,A-601,Classroom 3,2
L20.1,Windows and doors,"Internal doorset D3, FD30S, with vision panel and finger guards",nr,A-602,Classrooms,3
,,,,A-602,Stores,2
,,,,A-602,Accessible WC,1
M50.1,Finishes,"Acoustic vinyl sheet flooring, with welded joints",m2,A-140,Classroom 1,1,7.80,7.00
,,,,A-140,Classroom 2,1,7.80,7.00
,,,,A-140,Classroom 3,1,7.80,7.00
,,,,A-140,Corridor,1,23.80,1.86
P20.1,Finishes,"MDF skirting, 18 × 119 mm, primed",m,A-140,Classrooms,3,29.60
,,,,A-140,Corridor,2,23.80
,,,,A-140,Link,2,6.00
,,,,A-140,Door D3,12,1.01,,,yes
