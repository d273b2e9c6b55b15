// The whole pattern of Gaussian rings that a crystal scatters, as `--fit` reads it.
import ./forms { Form }
import ./geometry { Positive }

// `area` is a fraction of the pattern's largest, and `width` is measured at half height.
pub data Ring { q: F64, area: F64, width: Positive }

pub data Pattern { name: Text, main: Ring, required: List<Ring> = [], optional: List<Ring> = [] }

pub fn Pattern.form(self) -> Form {
  Form {
    name: @name,
    main: @main.q,
    required: @required.map(ring => ring.q),
    optional: @optional.map(ring => ring.q),
  }
}

// The main ring comes first, and then the other required ones.
pub fn Pattern.rings(self) -> List<Ring> { [@main] + @required + @optional }
