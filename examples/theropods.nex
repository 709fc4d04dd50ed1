#NEXUS
[These trees were made up as an example. They aren't the result of any study.]
begin trees;
  translate
    1 Albertosaurus,
    2 Allosaurus,
    3 Archaeopteryx,
    4 Baryonyx,
    5 Carcharodontosaurus,
    6 Carnotaurus,
    7 Caudipteryx,
    8 Ceratosaurus,
    9 Coelophysis,
    10 Compsognathus,
    11 Confuciusornis,
    12 Deinonychus,
    13 Dilophosaurus,
    14 Gallimimus,
    15 Giganotosaurus,
    16 Guanlong,
    17 Herrerasaurus,
    18 Isolated_jaw,
    19 Megalosaurus,
    20 Mei,
    21 Microraptor,
    22 New_quarry_specimen,
    23 Oviraptor,
    24 Spinosaurus,
    25 Tarbosaurus,
    26 Therizinosaurus,
    27 Troodon,
    28 Tyrannosaurus,
    29 Velociraptor;
  tree t1 = (17,(9,(13,((6,8),((((10,((((23,7),(((3,11),((12,29),21)),((22,27),20))),26),14)),(16,((25,28),1))),(((5,15),18),2)),((4,24),19))))));
  tree t2 = (17,((((8,6),(((2,(5,15)),(((1,(25,28)),(16,22)),(((26,(((3,11),((20,27),(21,(29,12)))),(23,7))),14),10))),(((18,4),24),19))),13),9));
  tree t3 = (((((((2,(15,5)),(((14,(((7,23),26),((((21,29),12),22),((20,27),(3,11))))),10),((1,(25,28)),16))),((4,24),19)),(8,(18,6))),13),9),17);
  tree t4 = (17,((((((2,(5,15)),((10,(((((3,11),((27,20),((12,29),21))),(7,23)),26),14)),((1,(28,25)),(22,16)))),(19,(24,(18,4)))),(6,8)),13),9));
  tree t5 = (17,(9,(((((2,(5,15)),((10,((1,(28,25)),16)),((((((20,(22,27)),(3,11)),((29,12),21)),(7,23)),26),14))),(((18,4),24),19)),(6,8)),13)));
  tree t6 = ((9,(13,(((((14,((((20,27),(22,(21,(29,12)))),(3,11)),((23,7),26))),10),(16,((25,28),1))),(((24,4),19),((15,5),2))),(8,(18,6))))),17);
  tree t7 = ((9,(13,(((19,(24,(18,4))),((2,(15,5)),((10,(((((27,22),20),((21,(29,12)),(11,3))),((23,7),26)),14)),(16,((25,28),1))))),(8,6)))),17);
  tree t8 = ((9,(13,((6,8),((19,(24,(18,4))),((((((28,25),1),16),(14,((((3,11),((((29,12),21),22),(27,20))),(23,7)),26))),10),((15,5),2)))))),17);
  tree t9 = ((9,(((6,8),(((10,(((((23,7),((21,(12,29)),((20,27),(11,3)))),26),14),((22,16),((28,25),1)))),(19,((4,18),24))),(2,(15,5)))),13)),17);
  tree t10 = (((13,((((24,(18,4)),19),((2,(15,5)),((((28,25),1),16),(10,(14,(26,((23,7),(((29,12),21),((3,11),((27,22),20)))))))))),(6,8))),9),17);
  tree t11 = (17,((13,((((2,(15,5)),(((14,((((27,20),((11,3),((12,29),21))),(7,23)),26)),10),((22,16),(1,(25,28))))),((4,24),19)),((6,18),8))),9));
  tree t12 = (((13,((8,6),((((15,5),2),(((10,22),(((((21,(29,12)),((20,27),(3,11))),(7,23)),26),14)),(16,(1,(25,28))))),((24,(4,18)),19)))),9),17);
  tree t13 = (17,((13,((6,8),((19,(4,24)),((((15,5),18),2),((10,(14,(((7,23),((27,20),((11,3),(22,(21,(29,12)))))),26))),(16,((28,25),1))))))),9));
  tree t14 = (((((((10,((((20,27),((3,11),(21,(29,12)))),((23,7),26)),14)),((1,(25,28)),(16,22))),((((4,18),24),19),((15,5),2))),(8,6)),13),9),17);
  tree t15 = (17,(9,(13,(((18,6),8),((((5,15),2),((10,((1,(25,28)),(22,16))),((26,((7,23),((20,27),((11,3),((29,12),21))))),14))),(19,(4,24)))))));
  tree t16 = (17,((13,((6,8),(((2,((5,15),18)),((10,(14,(26,((7,23),(((20,(27,22)),((29,12),21)),(11,3)))))),(16,(1,(25,28))))),(19,(24,4))))),9));
  tree t17 = ((9,(13,((6,8),((((((25,28),1),16),(10,((((7,23),(((3,11),(20,27)),(22,(21,(12,29))))),26),14))),((15,5),2)),(((4,18),24),19))))),17);
  tree t18 = (((13,((6,8),(((16,(1,(25,28))),(10,((((23,7),(((27,20),(22,(21,(12,29)))),(3,11))),26),14))),((19,(24,(18,4))),((5,15),2))))),9),17);
  tree t19 = ((((((((14,(26,((7,23),((21,(29,12)),((11,3),(27,20)))))),((16,22),((25,28),1))),10),(((5,15),2),((24,(18,4)),19))),(6,8)),13),9),17);
  tree t20 = ((9,((((((10,((1,(25,28)),(16,22))),((((23,7),(((29,12),21),((20,27),(11,3)))),26),14)),(2,(5,15))),(((4,18),24),19)),(8,6)),13)),17);
  tree t21 = (((13,((6,8),(((2,(5,15)),(((((25,28),1),(16,22)),(14,((((3,11),((29,(21,12)),(27,20))),(23,7)),26))),10)),((24,(4,18)),19)))),9),17);
  tree t22 = (17,(9,(13,(((((10,(14,(((7,23),((3,11),((21,(29,12)),(20,27)))),26))),((22,16),(1,(28,25)))),(2,(15,5))),(19,(24,(4,18)))),(6,8)))));
  tree t23 = ((9,(13,((6,8),(((((1,(28,25)),16),(((26,(((((22,27),20),(11,3)),((29,12),21)),(7,23))),14),10)),(((15,5),18),2)),((4,24),19))))),17);
  tree t24 = (((((((4,24),19),(((18,(15,5)),2),((((28,25),1),16),(10,((((((11,3),(22,((29,12),21))),(20,27)),(7,23)),26),14))))),(6,8)),13),9),17);
  tree t25 = ((((((19,((4,18),24)),(((5,15),2),((10,(14,(26,((((3,11),((12,(29,21)),22)),(20,27)),(7,23))))),(16,(1,(25,28)))))),(6,8)),13),9),17);
  tree t26 = (((((8,6),((((14,(26,((7,23),(((11,3),(22,((29,21),12))),(20,27))))),(10,(16,((28,25),1)))),((18,(15,5)),2)),((24,4),19))),13),9),17);
  tree t27 = (((13,((6,8),(((((14,(26,((23,7),((21,(12,29)),(((27,22),20),(11,3)))))),10),(((28,25),1),16)),(2,((15,5),18))),(19,(24,4))))),9),17);
  tree t28 = ((9,(13,((8,6),((((15,5),2),(((1,(25,28)),16),(10,((((23,7),((22,((12,29),21)),((20,27),(3,11)))),26),14)))),(19,((4,18),24)))))),17);
  tree t29 = ((9,(13,((6,8),(((10,(((23,7),((((27,20),(((12,29),21),22)),(3,11)),26)),14)),(16,(1,(25,28)))),((2,(15,5)),((24,(4,18)),19)))))),17);
  tree t30 = ((9,(13,((6,8),(((2,(15,5)),(((14,(26,((7,23),(((20,(27,22)),(11,3)),((29,12),21))))),10),((1,(28,25)),16))),(19,((18,4),24)))))),17);
  tree t31 = (((13,((8,6),((((((((23,7),((27,20),(((21,(29,12)),22),(3,11)))),26),14),10),((1,(25,28)),16)),(2,(15,5))),(19,(24,(4,18)))))),9),17);
  tree t32 = (17,(((((((15,5),2),(10,(((22,16),((28,25),1)),(14,(((7,23),26),((((12,29),21),(27,20)),(11,3))))))),(19,((4,18),24))),(8,6)),13),9));
  tree t33 = (17,((((8,6),(((19,(4,24)),((18,(15,5)),2)),(((1,(25,28)),(22,16)),((14,(26,((((20,27),((29,12),21)),(11,3)),(7,23)))),10)))),13),9));
  tree t34 = (17,((13,((6,8),((((4,18),24),19),(((16,(1,(28,25))),(((26,((23,7),((22,(21,(12,29))),((11,3),(27,20))))),14),10)),(2,(5,15)))))),9));
  tree t35 = ((9,(((6,8),(((10,(((26,((7,23),(((27,20),(3,11)),((29,12),21)))),14),((1,(28,25)),(16,22)))),((15,5),2)),((24,(4,18)),19))),13)),17);
  tree t36 = (17,(9,(13,((6,8),(((((14,(((7,23),((21,(12,29)),((11,3),(27,20)))),26)),10),(((28,25),1),(22,16))),(2,(15,5))),((24,(4,18)),19))))));
  tree t37 = (((((((2,(5,15)),(((14,(((23,7),((3,11),(((29,12),21),(20,27)))),26)),((22,16),((25,28),1))),10)),((24,(18,4)),19)),(8,6)),13),9),17);
  tree t38 = ((9,(((6,8),(((4,24),19),(((14,((23,7),(26,(((3,11),(27,20)),(22,((29,12),21)))))),((16,(1,(28,25))),10)),(2,((5,15),18))))),13)),17);
  tree t39 = (17,((((8,6),((((18,4),24),19),((2,(15,5)),(((16,((28,25),1)),((((7,23),(((27,22),20),((3,11),((29,12),21)))),26),14)),10)))),13),9));
  tree t40 = (((13,((6,8),(((((22,16),(1,(28,25))),((14,(((7,23),(((11,3),(21,(29,12))),(27,20))),26)),10)),((15,5),2)),((24,(4,18)),19)))),9),17);
  tree t41 = (17,((((6,8),((((((26,((((21,(29,12)),(27,20)),(3,11)),(7,23))),14),10),(((25,28),1),(22,16))),(2,(5,15))),((24,(4,18)),19))),13),9));
  tree t42 = (17,((((8,6),((((10,(14,(26,((23,7),((((22,27),20),(3,11)),((29,12),21)))))),(16,((28,25),1))),(((5,15),18),2)),((4,24),19))),13),9));
  tree t43 = ((9,(((((5,15),2),((((4,18),24),19),((10,((26,((7,23),((11,3),((((29,12),21),22),(27,20))))),14)),((1,(25,28)),16)))),(6,8)),13)),17);
  tree t44 = (17,((13,(((19,((4,18),24)),(((5,15),2),((((28,25),1),16),(10,(14,(26,((23,7),(((3,11),(((12,29),21),22)),(27,20))))))))),(8,6))),9));
  tree t45 = (17,((((((2,(15,5)),(((14,(26,((7,23),(((21,29),12),((11,3),((22,27),20)))))),(16,((28,25),1))),10)),(((4,18),24),19)),(6,8)),13),9));
  tree t46 = ((9,(((8,6),(((4,24),19),(((18,(5,15)),2),(((14,((((20,27),((3,11),(22,((12,29),21)))),(23,7)),26)),10),(16,(1,(28,25))))))),13)),17);
  tree t47 = (17,(9,(13,(((((4,18),24),19),((10,(((26,(((3,11),((21,(12,29)),(20,27))),(23,7))),14),((1,(25,28)),(22,16)))),((15,5),2))),(6,8)))));
  tree t48 = (((13,((8,6),(((4,24),19),((2,(18,(15,5))),(((14,(26,((7,23),(((22,(21,(29,12))),(11,3)),(20,27))))),10),((1,(28,25)),16)))))),9),17);
  tree t49 = (17,((((((24,4),19),(((16,(1,(25,28))),(((26,((7,23),((11,3),((((12,29),21),22),(27,20))))),14),10)),((15,5),2))),((6,18),8)),13),9));
  tree t50 = (17,((((6,8),(((4,24),19),((((14,(26,((((21,(12,29)),((22,27),20)),(11,3)),(23,7)))),10),(16,((28,25),1))),(2,(18,(15,5)))))),13),9));
  tree t51 = (17,(9,(13,((6,8),((19,((18,4),24)),((2,(5,15)),((((((((22,((29,12),21)),(20,27)),(3,11)),(23,7)),26),14),10),((1,(28,25)),16))))))));
  tree t52 = (17,(9,(13,(((((4,18),24),19),((((((28,25),1),16),(14,(26,((23,7),(((11,3),(20,27)),(22,(21,(29,12)))))))),10),((5,15),2))),(6,8)))));
  tree t53 = ((9,(13,((((24,4),19),((10,((14,(26,((((21,(29,12)),(11,3)),((27,22),20)),(23,7)))),(16,((28,25),1)))),(2,((5,15),18)))),(8,6)))),17);
  tree t54 = (((13,((6,8),((((18,(5,15)),2),((((1,(25,28)),16),((((7,23),((20,27),((3,11),((29,12),21)))),26),14)),(10,22))),((24,4),19)))),9),17);
  tree t55 = (((((6,8),(((4,24),19),((((16,22),(1,(25,28))),(10,(14,(((23,7),((20,27),((11,3),(21,(12,29))))),26)))),(((5,15),18),2)))),13),9),17);
  tree t56 = (((((((24,(18,4)),19),(((15,5),2),(((1,(28,25)),(16,22)),(10,((((((12,29),21),((20,27),(11,3))),26),(23,7)),14))))),(8,6)),13),9),17);
  tree t57 = (((((8,6),((2,((5,15),18)),((19,(4,24)),((10,(14,((((11,3),(((29,12),21),(27,20))),(7,23)),26))),((16,22),(1,(28,25))))))),13),9),17);
  tree t58 = (17,(((((19,((18,4),24)),((2,(15,5)),(((1,(25,28)),16),((14,(26,(((11,3),((27,20),(22,(21,(12,29))))),(23,7)))),10)))),(8,6)),13),9));
  tree t59 = (17,(((((10,(((26,(((((12,29),21),(20,27)),(11,3)),(7,23))),14),((1,(28,25)),(22,16)))),(((4,24),19),(2,(18,(5,15))))),(6,8)),13),9));
  tree t60 = (17,((13,((((((15,5),18),2),(10,((16,(1,(25,28))),(14,(26,(((((29,12),21),((22,27),20)),(3,11)),(23,7))))))),((24,4),19)),(6,8))),9));
  tree t61 = (17,(9,((((((16,(1,(25,28))),((14,(26,((7,23),((27,20),((11,3),((29,12),21)))))),(22,10))),(2,(15,5))),(19,(24,4))),((18,6),8)),13)));
  tree t62 = (((((((18,(5,15)),2),(((((26,(((20,27),((21,(29,12)),(3,11))),(7,23))),14),10),(((28,25),1),(22,16))),((4,24),19))),(8,6)),13),9),17);
  tree t63 = ((9,(13,(((((((25,28),1),16),(((((((29,12),21),(((27,22),20),(11,3))),(23,7)),26),14),10)),(2,(5,15))),((24,(4,18)),19)),(8,6)))),17);
  tree t64 = ((9,(13,((6,8),(((10,((26,((7,23),(((21,(29,12)),((22,27),20)),(11,3)))),14)),(16,(1,(28,25)))),(((5,15),2),(19,(24,(4,18)))))))),17);
  tree t65 = (((13,(((((18,(15,5)),2),((((((((20,27),(11,3)),((29,12),21)),(23,7)),26),14),((1,(28,25)),(22,16))),10)),((4,24),19)),(8,6))),9),17);
  tree t66 = ((9,(13,((((10,((1,(25,28)),16)),((((((3,11),((27,22),20)),(21,(29,12))),(23,7)),26),14)),((19,(4,24)),((18,(5,15)),2))),(6,8)))),17);
  tree t67 = (17,((((8,6),(((((14,(26,((7,23),(((21,(29,12)),(27,20)),(11,3))))),10),((22,16),((25,28),1))),(2,(18,(15,5)))),((4,24),19))),13),9));
  tree t68 = (((((8,6),(((10,(((((7,23),26),(((21,(12,29)),(27,20)),(3,11))),14),((22,16),(1,(25,28))))),(2,((5,15),18))),(19,(24,4)))),13),9),17);
  tree t69 = (17,((13,((8,6),(((((26,((7,23),(((12,29),21),((3,11),(20,(27,22)))))),14),10),(16,(1,(28,25)))),(((24,(18,4)),19),((15,5),2))))),9));
  tree t70 = (((((6,8),(((2,((5,15),18)),(19,(4,24))),(((14,(26,((23,7),(((20,27),(((12,29),21),22)),(11,3))))),10),(((25,28),1),16)))),13),9),17);
  tree t71 = ((9,(13,((((2,((5,15),18)),((((25,28),1),16),((14,(((((12,29),21),((27,22),20)),(3,11)),(26,(23,7)))),10))),((24,4),19)),(8,6)))),17);
  tree t72 = (17,((13,(((((16,22),(1,(28,25))),(((26,(((11,3),(((12,29),21),(20,27))),(23,7))),14),10)),(((4,24),19),(2,((15,5),18)))),(8,6))),9));
  tree t73 = (17,(9,(13,(((19,(24,(4,18))),(((5,15),2),(((14,(26,((((20,27),(22,((12,29),21))),(11,3)),(7,23)))),10),(((28,25),1),16)))),(6,8)))));
  tree t74 = (17,((((6,8),((19,(4,24)),((((22,10),(((((3,11),((20,27),(21,(12,29)))),(23,7)),26),14)),(((28,25),1),16)),(2,(18,(15,5)))))),13),9));
  tree t75 = ((9,(((((10,(((((((12,29),21),(20,27)),(3,11)),(7,23)),26),14)),(((25,28),1),(16,22))),((((5,15),18),2),(19,(24,4)))),(6,8)),13)),17);
  tree t76 = (17,((((((((5,15),18),2),((((28,25),1),(16,22)),(10,(14,(((((21,(29,12)),(27,20)),(11,3)),(23,7)),26))))),((24,4),19)),(6,8)),13),9));
  tree t77 = (((13,((8,6),((19,(24,(4,18))),(((5,15),2),(((1,(28,25)),(16,22)),(10,(14,(((((11,3),(20,27)),(21,(12,29))),(7,23)),26)))))))),9),17);
  tree t78 = (17,(9,((((19,(24,(4,18))),((((1,(28,25)),(16,22)),((14,(((7,23),(((29,12),21),((11,3),(20,27)))),26)),10)),(2,(15,5)))),(6,8)),13)));
  tree t79 = (17,((((6,8),((((1,(28,25)),16),(10,(14,(26,(((11,3),((22,((12,29),21)),(20,27))),(7,23)))))),((19,(4,24)),(2,((15,5),18))))),13),9));
  tree t80 = (17,(9,(((((24,(18,4)),19),(((10,((26,((7,23),(((22,27),20),((3,11),((12,29),21))))),14)),(((28,25),1),16)),(2,(15,5)))),(8,6)),13)));
  tree t81 = ((9,(((8,6),(((2,(18,(5,15))),(10,((14,(26,(((21,(29,12)),((11,3),(20,27))),(23,7)))),((1,(28,25)),(22,16))))),(19,(4,24)))),13)),17);
  tree t82 = (17,((((((19,((4,18),24)),(2,(15,5))),((10,(14,(26,((23,7),((22,((12,29),21)),((3,11),(27,20))))))),(((25,28),1),16))),(6,8)),13),9));
  tree t83 = ((9,(13,(((19,(4,24)),(((18,(5,15)),2),(((14,(((((20,27),((21,(12,29)),22)),(11,3)),(7,23)),26)),10),((1,(25,28)),16)))),(6,8)))),17);
  tree t84 = (17,(9,(13,((6,8),(((2,(5,15)),((((((23,7),((20,27),((21,(12,29)),(11,3)))),26),14),10),(((28,25),1),(16,22)))),(19,(24,(4,18))))))));
  tree t85 = (17,(9,(((8,6),((((14,(((7,23),26),((27,20),((3,11),(29,(12,21)))))),10),((1,(28,25)),(16,22))),(((18,(15,5)),2),(19,(24,4))))),13)));
  tree t86 = (((13,((6,8),(((4,24),19),((((((25,28),1),(22,16)),(14,((((27,20),((3,11),(21,(12,29)))),(23,7)),26))),10),(2,(18,(5,15))))))),9),17);
  tree t87 = (((13,(((19,(4,24)),(((15,5),2),(10,(((16,22),(1,(28,25))),((26,((23,7),((27,20),((11,3),(21,(29,12)))))),14))))),(8,(6,18)))),9),17);
  tree t88 = (17,(9,(13,(((((26,(((((22,27),20),((29,12),21)),(11,3)),(23,7))),14),(10,(((28,25),1),16))),((2,(18,(5,15))),((24,4),19))),(8,6)))));
  tree t89 = (((13,((((4,24),19),(((10,((((7,23),((27,20),(((12,21),29),(11,3)))),26),14)),((16,22),((25,28),1))),(((5,15),18),2))),(8,6))),9),17);
  tree t90 = ((9,(13,(((((14,(26,((((29,21),12),(((27,22),20),(3,11))),(7,23)))),10),(((25,28),1),16)),((2,(5,15)),(19,(24,(4,18))))),(8,6)))),17);
  tree t91 = (17,(9,(13,((6,8),((((16,((28,25),1)),((14,((7,23),(((11,3),((21,(12,29)),((27,22),20))),26))),10)),(2,((15,5),18))),(19,(24,4)))))));
  tree t92 = (((13,((((2,((5,15),18)),((24,4),19)),(10,(((22,16),(1,(25,28))),((((((21,(29,12)),(20,27)),(3,11)),(7,23)),26),14)))),(8,6))),9),17);
  tree t93 = ((9,(((6,8),((((((26,((23,7),((((29,12),21),(11,3)),(27,20)))),14),((1,(25,28)),(16,22))),10),(((5,15),18),2)),(19,(24,4)))),13)),17);
  tree t94 = (17,((((((24,(4,18)),19),(((5,15),2),(((14,(((7,23),(((29,12),21),((27,20),(3,11)))),26)),10),(((25,28),1),(22,16))))),(6,8)),13),9));
  tree t95 = (17,((13,((8,6),((((((1,(25,28)),(22,16)),10),(14,(26,((7,23),(((12,29),21),((11,3),(27,20))))))),((15,5),2)),(((18,4),24),19)))),9));
  tree t96 = (((((((((1,(28,25)),(16,22)),((14,(26,(((20,27),(((12,29),21),(3,11))),(7,23)))),10)),((15,5),2)),(19,(4,24))),(8,(6,18))),13),9),17);
  tree t97 = (17,(9,(((6,8),(((((5,15),18),2),((10,((26,((((20,27),((29,12),21)),(11,3)),(23,7))),14)),(((28,25),1),(22,16)))),(19,(4,24)))),13)));
  tree t98 = (17,((((6,8),((((4,18),24),19),((((10,22),(14,(((23,7),(((12,(21,29)),(3,11)),(20,27))),26))),((1,(28,25)),16)),(2,(15,5))))),13),9));
  tree t99 = ((9,(13,((6,8),(((((14,(((((27,20),(22,((12,29),21))),(3,11)),(7,23)),26)),(16,((28,25),1))),10),((15,5),2)),((24,(18,4)),19))))),17);
  tree t100 = (((13,(((19,(24,4)),((2,((15,5),18)),(10,((16,(1,(28,25))),(14,(26,((((((12,29),21),22),(20,27)),(3,11)),(7,23)))))))),(8,6))),9),17);
  tree t101 = (17,(9,(((6,8),(((24,4),19),((((14,(((7,23),(((12,21),29),((3,11),(20,27)))),26)),10),((1,(25,28)),(22,16))),((18,(5,15)),2)))),13)));
  tree t102 = (((((8,6),(((((16,22),(1,(25,28))),(((((23,7),(((21,(12,29)),(27,20)),(3,11))),26),14),10)),((15,5),2)),(((4,18),24),19))),13),9),17);
  tree t103 = (17,((((((4,24),19),(((10,((1,(28,25)),(16,22))),(14,(((7,23),((21,(29,12)),((11,3),(27,20)))),26))),(2,(18,(15,5))))),(8,6)),13),9));
  tree t104 = (17,((13,((8,6),(((10,((14,(26,((7,23),(((27,20),(11,3)),(((29,12),21),22))))),(((28,25),1),16))),((18,(5,15)),2)),((24,4),19)))),9));
  tree t105 = (((13,(((((10,(((((((22,27),20),(3,11)),(21,(12,29))),(7,23)),26),14)),(16,(1,(25,28)))),(2,(15,5))),(19,((4,18),24))),(6,8))),9),17);
  tree t106 = (((13,((6,8),(((24,(18,4)),19),((((1,(25,28)),(16,22)),((((26,(7,23)),((3,11),(((29,12),21),(27,20)))),14),10)),(2,(15,5)))))),9),17);
  tree t107 = (17,(9,(((8,(6,18)),(((2,(15,5)),(((((((27,20),((11,3),(21,(12,29)))),(23,7)),26),14),((16,22),((25,28),1))),10)),((24,4),19))),13)));
  tree t108 = (17,(9,((((((15,5),2),((((26,((7,23),((22,((29,12),21)),((27,20),(11,3))))),14),10),(((28,25),1),16))),(((4,18),24),19)),(8,6)),13)));
  tree t109 = (17,(9,(((6,8),((((10,(14,(((7,23),(((27,22),20),(((12,29),21),(11,3)))),26))),(((28,25),1),16)),((15,5),2)),(19,((18,4),24)))),13)));
  tree t110 = ((9,(13,((((19,((4,18),24)),((((7,23),((((27,20),(3,11)),((12,29),21)),26)),14),((22,10),((1,(25,28)),16)))),((15,5),2)),(6,8)))),17);
  tree t111 = (((13,((8,6),(((((15,5),18),2),(19,(4,24))),((((25,28),1),(16,22)),(10,(14,(((23,7),(((21,29),12),((27,20),(11,3)))),26))))))),9),17);
  tree t112 = (17,((13,((((((((25,28),1),(22,16)),(14,(((7,23),(((29,12),21),((20,27),(11,3)))),26))),10),((5,15),2)),(19,((4,18),24))),(8,6))),9));
  tree t113 = (17,((13,((((24,(4,18)),19),(((((28,25),1),(16,22)),((14,(26,((7,23),(((11,3),((29,12),21)),(20,27))))),10)),(2,(5,15)))),(6,8))),9));
  tree t114 = ((((((18,6),8),((((4,24),19),((10,((((((3,11),(21,(12,29))),(27,20)),(23,7)),26),14)),((22,16),((25,28),1)))),((15,5),2))),13),9),17);
  tree t115 = (17,(9,(((6,8),((((10,((26,((7,23),((22,((29,12),21)),((20,27),(3,11))))),14)),(16,((25,28),1))),((15,5),2)),(19,((4,18),24)))),13)));
  tree t116 = (((13,((8,6),((((16,(1,(25,28))),((10,22),(14,(26,(((21,(12,29)),((20,27),(3,11))),(7,23)))))),(2,((15,5),18))),(19,(24,4))))),9),17);
  tree t117 = ((((((((10,(16,((28,25),1))),(14,((26,(((((12,29),21),22),(11,3)),(20,27))),(7,23)))),(2,(5,15))),(((18,4),24),19)),(6,8)),13),9),17);
  tree t118 = (((((((10,(14,(26,(((11,3),((20,27),((21,(12,29)),22))),(23,7))))),(16,(1,(28,25)))),((19,(24,(18,4))),((5,15),2))),(8,6)),13),9),17);
  tree t119 = (17,(((((19,((4,18),24)),(((14,((((((29,12),21),(3,11)),(20,27)),(7,23)),26)),(10,((1,(25,28)),(22,16)))),(2,(5,15)))),(6,8)),13),9));
  tree t120 = ((9,(((6,8),((((18,4),24),19),((2,(5,15)),((10,(14,((((27,20),(((29,12),21),(3,11))),26),(7,23)))),((16,22),(1,(25,28))))))),13)),17);
  tree t121 = (17,(((((18,6),8),(((4,24),19),((((26,((7,23),(((11,3),(20,27)),(21,(29,12))))),14),(((22,16),(1,(28,25))),10)),(2,(5,15))))),13),9));
  tree t122 = (17,((13,(((6,18),8),(((((((23,7),((20,(27,22)),((11,3),((12,29),21)))),26),14),10),(16,((28,25),1))),((2,(15,5)),(19,(24,4)))))),9));
  tree t123 = ((9,(13,((((2,(15,5)),((16,((28,25),1)),(10,((((20,(27,22)),((3,11),(21,(29,12)))),((7,23),26)),14)))),((24,(18,4)),19)),(8,6)))),17);
  tree t124 = ((9,(13,((8,6),(((24,(4,18)),19),((10,((((25,28),1),16),((((7,23),((21,(12,29)),((20,(27,22)),(3,11)))),26),14))),(2,(5,15))))))),17);
  tree t125 = ((9,(13,((((19,(24,(4,18))),(2,(5,15))),(((1,(28,25)),(22,16)),((14,(26,((((27,20),(21,(29,12))),(11,3)),(23,7)))),10))),(8,6)))),17);
  tree t126 = (17,(9,(13,((8,6),((2,(5,15)),(((((((7,23),((22,(21,(12,29))),((20,27),(11,3)))),26),14),10),(16,((25,28),1))),((24,(18,4)),19)))))));
  tree t127 = ((9,((((6,18),8),((19,(24,4)),((((1,(25,28)),(22,16)),((((((11,3),((27,20),((29,12),21))),(7,23)),26),14),10)),(2,(15,5))))),13)),17);
  tree t128 = (17,(9,(13,((((2,(18,(5,15))),(10,(((26,((((11,3),((29,12),21)),(20,27)),(23,7))),14),((1,(25,28)),(16,22))))),((4,24),19)),(8,6)))));
  tree t129 = ((9,((((((((1,(28,25)),16),((((7,23),26),((11,3),((21,(12,29)),(27,20)))),14)),(22,10)),((15,5),2)),(19,(4,24))),(8,(6,18))),13)),17);
  tree t130 = ((9,(((6,8),((((15,5),2),((10,((22,16),(1,(28,25)))),((((7,23),(((29,(12,21)),(20,27)),(3,11))),26),14))),((24,(18,4)),19))),13)),17);
  tree t131 = (17,((13,((8,6),((((24,4),19),((18,(5,15)),2)),((((((((27,22),20),(21,(29,12))),(3,11)),((7,23),26)),14),(16,((28,25),1))),10)))),9));
  tree t132 = (17,((13,(((19,(24,4)),(((((1,(28,25)),(16,22)),((26,((7,23),((3,11),(((12,29),21),(27,20))))),14)),10),((5,15),2))),((18,6),8))),9));
  tree t133 = (17,(9,(((8,6),(((2,(15,5)),(19,((18,4),24))),((10,((((23,7),(((21,29),12),((11,3),(20,27)))),26),14)),((22,16),((25,28),1))))),13)));
  tree t134 = (17,(9,(((8,6),((((15,5),2),(19,(24,(4,18)))),(10,((14,(26,((((20,(27,22)),(11,3)),(21,(29,12))),(7,23)))),(16,(1,(28,25))))))),13)));
  tree t135 = ((9,(13,((8,6),((((14,(26,((23,7),((27,20),((11,3),((29,12),21)))))),(10,((22,16),(1,(25,28))))),((15,5),2)),(((4,18),24),19))))),17);
  tree t136 = ((9,(13,(((((((1,(25,28)),16),(14,((((22,((12,29),21)),((11,3),(20,27))),(7,23)),26))),10),(2,(5,15))),(19,(4,24))),(8,(6,18))))),17);
  tree t137 = (((((6,8),(((4,24),19),(((((((3,11),((29,12),21)),(27,20)),((23,7),26)),14),(10,(((28,25),1),(22,16)))),(((5,15),18),2)))),13),9),17);
  tree t138 = (17,((((6,8),((19,(24,4)),((((1,(28,25)),(22,16)),((14,(26,((7,23),(((20,27),(3,11)),((29,12),21))))),10)),((18,(5,15)),2)))),13),9));
  tree t139 = ((9,(13,((8,6),(((((22,16),(1,(28,25))),(10,(14,(26,(((11,3),(((29,21),12),(20,27))),(23,7)))))),(2,((5,15),18))),(19,(24,4)))))),17);
  tree t140 = ((9,(13,((((2,((15,5),18)),((((((((27,20),(3,11)),(((12,29),21),22)),(7,23)),26),14),(16,((28,25),1))),10)),(19,(24,4))),(8,6)))),17);
  tree t141 = (17,(9,(13,(((19,(4,24)),((2,((5,15),18)),((((25,28),1),(22,16)),((14,(((7,23),(((27,20),(3,11)),((12,29),21))),26)),10)))),(6,8)))));
  tree t142 = (((13,((6,8),((((4,18),24),19),((10,(((22,16),(1,(25,28))),(14,(26,(((20,27),((3,11),((12,29),21))),(23,7)))))),(2,(15,5)))))),9),17);
  tree t143 = (((13,((6,8),((19,(24,(18,4))),(((15,5),2),((10,(14,((((11,3),((20,27),(22,(21,(12,29))))),(23,7)),26))),(((28,25),1),16)))))),9),17);
  tree t144 = (17,((13,((6,8),(((24,4),19),((((16,(1,(28,25))),(14,(((7,23),(((3,11),(27,20)),(((12,29),21),22))),26))),10),(2,((15,5),18)))))),9));
  tree t145 = (((13,(((((22,10),(((((3,11),(27,20)),((29,12),21)),((7,23),26)),14)),(16,(1,(28,25)))),(((18,(5,15)),2),(19,(24,4)))),(6,8))),9),17);
  tree t146 = (17,(9,((((((5,15),2),((16,(1,(25,28))),(((((7,23),(((20,27),(11,3)),(22,(21,(29,12))))),26),14),10))),((24,(18,4)),19)),(6,8)),13)));
  tree t147 = (17,((((8,(6,18)),((((15,5),2),(((14,((((21,(29,12)),(3,11)),((27,22),20)),(26,(23,7)))),(16,((28,25),1))),10)),(19,(24,4)))),13),9));
  tree t148 = (17,(((((((10,((26,(((3,11),((20,27),((29,12),21))),(23,7))),14)),(((28,25),1),(22,16))),((5,15),2)),((24,(4,18)),19)),(8,6)),13),9));
  tree t149 = ((9,(13,(((19,(24,4)),((((16,((25,28),1)),(14,((((((12,29),21),22),((27,20),(11,3))),(7,23)),26))),10),(2,((5,15),18)))),(8,6)))),17);
  tree t150 = (17,(9,(13,(((((5,15),18),2),(((16,((28,25),1)),(10,((26,(((((21,(12,29)),22),(11,3)),(27,20)),(23,7))),14))),((24,4),19))),(6,8)))));
  tree t151 = ((9,(13,((((((14,(26,((7,23),(((3,11),((21,(12,29)),22)),(20,27))))),10),(((28,25),1),16)),((5,15),2)),(19,(24,(18,4)))),(6,8)))),17);
  tree t152 = (17,((13,(((((((28,25),1),16),(10,(14,(26,((((3,11),(27,20)),(22,((29,12),21))),(23,7)))))),((5,15),2)),((24,4),19)),(8,(18,6)))),9));
  tree t153 = ((9,(((((2,(15,5)),(19,(24,(18,4)))),(((16,22),((25,28),1)),((14,((((27,20),((11,3),((29,12),21))),(23,7)),26)),10))),(6,8)),13)),17);
  tree t154 = ((9,(((8,6),(((((10,22),((26,((23,7),((11,3),(((29,12),21),(27,20))))),14)),(16,(1,(28,25)))),(19,((18,4),24))),((5,15),2))),13)),17);
  tree t155 = (((((6,8),(((((((25,28),1),(16,22)),10),((26,((7,23),(((20,27),((29,12),21)),(11,3)))),14)),((15,5),2)),(19,((4,18),24)))),13),9),17);
  tree t156 = (17,((13,(((((15,5),2),(((((((((12,29),21),(20,27)),(3,11)),(23,7)),26),14),10),((22,16),((28,25),1)))),(19,((4,18),24))),(8,6))),9));
  tree t157 = (17,((13,(((19,(4,24)),(((5,15),2),(((1,(25,28)),16),(10,(14,((((3,11),((21,(12,29)),22)),(20,27)),((7,23),26))))))),((18,6),8))),9));
  tree t158 = (17,(9,(13,((8,6),(((2,((15,5),18)),((((16,22),((25,28),1)),((((7,23),((3,11),(((12,29),21),(20,27)))),26),14)),10)),(19,(24,4)))))));
  tree t159 = (17,(9,(13,(((((15,5),2),(((1,(28,25)),(16,22)),((14,(26,((((29,12),21),((3,11),(20,27))),(7,23)))),10))),(((18,4),24),19)),(8,6)))));
  tree t160 = (((((8,6),((((4,24),19),(((5,15),18),2)),((16,((25,28),1)),(10,(((((20,27),((3,11),(22,(29,(21,12))))),(23,7)),26),14))))),13),9),17);
  tree t161 = (17,((13,(((19,(4,24)),((((((7,23),((((11,3),((12,29),21)),(20,(22,27))),26)),14),10),(((25,28),1),16)),(((15,5),18),2))),(6,8))),9));
  tree t162 = (17,(9,(13,(((19,(4,24)),(((15,5),2),(((1,(25,28)),16),(((((7,23),26),(((3,11),(20,27)),(22,((29,12),21)))),14),10)))),((18,6),8)))));
  tree t163 = (17,(((((((14,(26,((((29,12),21),((11,3),((22,27),20))),(7,23)))),10),(((28,25),1),16)),((19,(24,4)),(((15,5),18),2))),(6,8)),13),9));
  tree t164 = (17,((((((10,(14,(26,((7,23),((27,20),(((12,29),21),(3,11))))))),((16,22),((28,25),1))),((19,(24,(4,18))),((5,15),2))),(6,8)),13),9));
  tree t165 = (17,((13,(((19,((4,18),24)),(((16,((25,28),1)),((14,(((((22,(21,(29,12))),(11,3)),(20,27)),(7,23)),26)),10)),(2,(15,5)))),(8,6))),9));
  tree t166 = (17,(9,(((6,8),((19,((4,18),24)),(((((((7,23),((11,3),(((22,27),20),(21,(12,29))))),26),14),((1,(25,28)),16)),10),(2,(15,5))))),13)));
  tree t167 = ((9,((((19,(24,4)),((((22,10),((((((3,11),((29,12),21)),(27,20)),(23,7)),26),14)),(16,((28,25),1))),(2,(15,5)))),(8,(18,6))),13)),17);
  tree t168 = (((13,((((24,4),19),(((5,15),2),((10,(((28,25),1),16)),(14,(26,((23,7),((3,11),((27,20),((21,(29,12)),22))))))))),(8,(6,18)))),9),17);
  tree t169 = (17,((13,((((2,(5,15)),((10,((((23,7),((22,(21,(12,29))),((20,27),(3,11)))),26),14)),((1,(28,25)),16))),((24,(18,4)),19)),(6,8))),9));
  tree t170 = ((9,((((((4,18),24),19),((2,(15,5)),((((((23,7),(((20,27),((12,29),21)),(11,3))),26),14),10),((16,22),((25,28),1))))),(8,6)),13)),17);
  tree t171 = (17,(9,(13,((6,8),(((24,(4,18)),19),(((10,((26,((((21,(12,29)),(20,27)),(11,3)),(7,23))),14)),(((25,28),1),(16,22))),((5,15),2)))))));
  tree t172 = (((13,(((((15,5),2),(((14,((((3,11),(20,27)),(21,(12,29))),((7,23),26))),((22,16),(1,(25,28)))),10)),(19,(24,(18,4)))),(8,6))),9),17);
  tree t173 = (17,((((8,6),((((18,(5,15)),2),(((26,((23,7),(((20,27),(21,(12,29))),(3,11)))),14),(10,((16,22),(1,(28,25)))))),((4,24),19))),13),9));
  tree t174 = ((9,((((19,(24,(18,4))),((2,(5,15)),((((((((11,3),((29,12),21)),(27,20)),(23,7)),26),14),10),((1,(28,25)),(22,16))))),(6,8)),13)),17);
  tree t175 = ((9,(13,((((24,4),19),((10,((14,(26,((7,23),((27,20),(((21,(29,12)),22),(3,11)))))),(((28,25),1),16))),((18,(5,15)),2))),(8,6)))),17);
  tree t176 = ((9,(13,((8,6),((19,(24,4)),((((22,16),(1,(28,25))),(10,(14,((((21,(12,29)),((11,3),(27,20))),26),(7,23))))),(((5,15),18),2)))))),17);
  tree t177 = (17,(9,(13,((((18,(15,5)),2),(((24,4),19),(((14,(26,((7,23),((11,3),(((21,(29,12)),22),(20,27)))))),10),(((28,25),1),16)))),(8,6)))));
  tree t178 = (17,((((6,8),((((15,5),18),2),(((10,(14,(((7,23),((3,11),((21,(12,29)),(20,(22,27))))),26))),(((28,25),1),16)),((4,24),19)))),13),9));
  tree t179 = ((9,(13,(((((5,15),2),((((1,(28,25)),16),((26,((7,23),((11,3),(((29,21),12),((22,27),20))))),14)),10)),((24,(4,18)),19)),(8,6)))),17);
  tree t180 = (17,((13,((((24,4),19),(((((((27,20),((3,11),((21,(29,12)),22))),(23,7)),26),14),((((25,28),1),16),10)),(2,(18,(5,15))))),(8,6))),9));
  tree t181 = ((9,(13,((((2,((15,5),18)),((((((7,23),(((12,29),21),((3,11),(20,27)))),26),14),10),((16,22),(1,(28,25))))),(19,(4,24))),(6,8)))),17);
  tree t182 = (((13,((6,8),(((24,(4,18)),19),(((15,5),2),((((26,((23,7),((11,3),(((29,12),21),(20,(27,22)))))),14),10),(16,(1,(25,28)))))))),9),17);
  tree t183 = ((9,((((((((28,25),1),16),(10,((26,((((20,27),(((12,29),21),22)),(11,3)),(23,7))),14))),(((5,15),18),2)),((24,4),19)),(6,8)),13)),17);
  tree t184 = (((((((2,(15,5)),((14,((((22,(21,(12,29))),((11,3),(20,27))),(7,23)),26)),(((1,(28,25)),16),10))),(19,(24,(18,4)))),(6,8)),13),9),17);
  tree t185 = ((9,(((6,8),((((((28,25),1),16),((14,(((23,7),(((22,(21,(12,29))),(27,20)),(3,11))),26)),10)),(2,(5,15))),(19,(24,(18,4))))),13)),17);
  tree t186 = ((9,((((((24,4),19),((18,(15,5)),2)),(((((25,28),1),16),(14,(((7,23),(((21,(12,29)),((22,27),20)),(11,3))),26))),10)),(6,8)),13)),17);
  tree t187 = (17,(9,(((((24,(4,18)),19),((2,(15,5)),((((((23,7),((11,3),((21,(29,12)),(20,(27,22))))),26),14),(16,((28,25),1))),10))),(6,8)),13)));
  tree t188 = (17,(9,((((10,((((((((27,22),20),((29,12),21)),(3,11)),(23,7)),26),14),(16,((25,28),1)))),(((4,24),19),((18,(15,5)),2))),(8,6)),13)));
  tree t189 = (17,(9,(((8,(18,6)),(((19,(24,4)),((15,5),2)),(((1,(28,25)),16),((14,(((23,7),((3,11),(((22,27),20),((12,29),21)))),26)),10)))),13)));
  tree t190 = ((9,(13,(((((15,5),2),((((26,(((11,3),((27,20),((21,(12,29)),22))),(23,7))),14),((1,(25,28)),16)),10)),(19,((4,18),24))),(6,8)))),17);
  tree t191 = (((((6,8),((10,(((16,22),((28,25),1)),(14,(26,((7,23),(((20,27),(11,3)),(21,(29,12)))))))),((2,(15,5)),(19,((18,4),24))))),13),9),17);
  tree t192 = (17,(9,(((8,6),((19,((4,18),24)),(((5,15),2),((16,((28,25),1)),(10,(14,(((7,23),((3,11),((27,20),(22,(21,(12,29)))))),26))))))),13)));
  tree t193 = (((13,((6,8),((((15,5),2),(((18,4),24),19)),(10,(((16,22),(1,(28,25))),(14,(((7,23),26),((21,(12,29)),((11,3),(27,20)))))))))),9),17);
  tree t194 = (17,(((((((((26,((((27,20),(3,11)),((21,(12,29)),22)),(7,23))),14),10),(16,((28,25),1))),((15,5),2)),(19,((4,18),24))),(8,6)),13),9));
  tree t195 = (17,(9,(13,((((2,(15,5)),(((((28,25),1),(16,22)),10),(14,(((((21,(12,29)),(3,11)),(27,20)),(23,7)),26)))),((24,4),19)),((18,6),8)))));
  tree t196 = ((9,(((6,8),((((4,18),24),19),(((15,5),2),((((((((3,11),(22,((12,29),21))),(27,20)),(23,7)),26),14),10),((1,(25,28)),16))))),13)),17);
  tree t197 = ((9,(13,((8,6),(((2,((15,5),18)),(19,(4,24))),(((16,(1,(25,28))),10),(((((22,(21,(12,29))),((3,11),(20,27))),(23,7)),26),14)))))),17);
  tree t198 = (17,((13,((((10,((14,(((7,23),(((20,(27,22)),((21,29),12)),(11,3))),26)),(16,(1,(28,25))))),(2,(18,(15,5)))),((4,24),19)),(8,6))),9));
  tree t199 = ((9,(((6,8),(((24,4),19),(((16,((28,25),1)),(10,(14,((23,7),(((((12,29),21),(20,(27,22))),(11,3)),26))))),((18,(5,15)),2)))),13)),17);
  tree t200 = (17,((13,(((2,((5,15),18)),((10,((16,((28,25),1)),(14,(26,(((20,(27,22)),((11,3),(21,(12,29)))),(23,7)))))),((24,4),19))),(6,8))),9));
end;
