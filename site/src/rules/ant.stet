// One of the six sisters who carry petals.
import ./figure { Stance }
import ./outfit { Outfit }
import ./petal { Petal }

const names: List<Text> = ["Fern", "Edie", "Dot", "Clover", "Bea", "Ada"]

pub data Ant { key id: Int, stance: Stance, petal: Petal? = none, outfit: Outfit = Outfit() }

pub fn Ant.name(self) -> Text { names[@id] }
