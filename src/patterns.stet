// The whole pattern of Gaussian rings that a crystal scatters, as `--fit` reads it.
import ./forms { Form }

// `area` is a fraction of the pattern's largest, and `width` is measured at half height.
pub data Ring { q: F64, area: F64, width: F64 }

pub data Pattern {
  name: Text,
  main: Ring,
  required: List<Ring> = [],
  optional: List<Ring> = [],
  is_ignored: Bool = false,  // It's fitted like any other, but is never shown.
}

pub fn Pattern.form(self) -> Form {
  Form {
    name: @name,
    main: @main.q,
    required: @required.map(ring => ring.q),
    optional: @optional.map(ring => ring.q),
  }
}

// The main ring comes first, and then the other required ones.
pub fn Pattern.rings(self) -> List<Ring> { [@main] + @required + @optional }

pub fn Pattern.with_rings(self, change: fn(Ring) -> Ring) -> Pattern {
  Pattern {
    ..self,
    main: change(@main),
    required: @required.map(ring => change(ring)),
    optional: @optional.map(ring => change(ring)),
  }
}

// Whether any of its rings is within this many widths of that one, going by the wider of the two.
pub fn Pattern.comes_within(self, widths: F64, ring: Ring) -> Bool {
  @rings().any(own => own.q.is_near(ring.q, widths * max(own.width, ring.width)))
}
