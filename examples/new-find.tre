(((Tyrannosaurus,New_find),Guanlong),(Troodon,Velociraptor));
(((Tyrannosaurus,New_find),Guanlong),(Troodon,Velociraptor));
((Tyrannosaurus,Guanlong),((Troodon,New_find),Velociraptor));
((Tyrannosaurus,Guanlong),(Troodon,(Velociraptor,New_find)));
