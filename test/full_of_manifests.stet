// Tries the filling that's quickest to make. slow/any_filling.stet has the others.
import ./fillings

fn main() { fillings.try_full_archive(:manifests, "200M") }
