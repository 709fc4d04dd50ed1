# Clades for theropods.nex. Like its trees, these definitions are only an example.

Coelurosauria = Tyrannosaurus, Archaeopteryx ~ Allosaurus
Tyrannosauroidea = Tyrannosaurus ~ Gallimimus, Velociraptor
Tyrannosauridae = Tyrannosaurus, Albertosaurus
Spinosauridae = Spinosaurus, Baryonyx
Dromaeosauridae = Velociraptor ~ Troodon, Archaeopteryx
Deinonychosauria = Deinonychus, Troodon ~ Archaeopteryx
