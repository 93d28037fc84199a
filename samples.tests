// Networks that several modules' tests share.
import ./network { Pipe }

// An ordinary pipe, named for its ends.
pub fn pipe(from: Str, to: Str, length_m: F64 = 500.0, diameter_m: F64 = 0.08) -> Pipe {
  Pipe {
    name: "{from}-{to}",
    from,
    to,
    length_m,
    diameter_m,
    insulation_w_per_m_k: 0.3,
    ground_c: 8.0,
  }
}
