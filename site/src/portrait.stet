// A pig from the side, with a paintbrush tied to its tail. It faces right, is centered on the
// origin, and is about 140 long.
import ./pigs { Pig }

// How far below the origin these are.
pub const chin_level = 10
pub const hoof_level = 40

// How far it can reach across and down from the origin, once it's turned by `heading` degrees.
// These are the sides of an oval that holds it.
pub fn reach(heading: F64) -> (F64, F64) {
  (long, high) = (80.0, 49.0)
  (sine, cosine) = (heading.to_radians().sin(), heading.to_radians().cos())
  ((long * cosine).hypot(high * sine), (long * sine).hypot(high * cosine))
}

const outline = "#43202a"

table skin(pig: Pig) -> Literal {
  :sow      => "#f9b9b0"
  :yearling => "#e9a066"
  :piglet   => "#fcd2cb"
  :runt     => "#f7a8b4"
}

// `swing` is how far its legs are swung, in degrees.
pub view Portrait(pig: Pig, enamel: Literal, swing: Int = 0) {
  <g
    fill={skin(pig)}
    stroke={outline}
    stroke-width="2.6"
    stroke-linejoin="round"
    stroke-linecap="round"
  >
    <Leg x={-12} swing={-swing}/>
    <Leg x={27} swing={swing}/>
    <Leg x={-23} swing={swing}/>
    <Leg x={16} swing={-swing}/>
    <path d="M-44 -21L-56 -1" stroke-width="6.5"/>
    <path d="M-44 -21L-56 -1" stroke="#d9a866"/>
    <path d="M-60 -4L-51 2Q-53 14 -71 14Q-64 7 -60 -4Z" fill={enamel}/>
    <path d="M-38 -8C-54 -4 -57 -20 -49 -18C-43 -16 -49 -7 -57 -11" fill="none"/>
    <path d="M31 -24Q37 -38 47 -37Q49 -26 43 -17Z"/>
    <path d="M-40 -2C-40 -34 28 -40 47 -14L58 -10V6L47 10C38 34 -40 38 -40 -2Z"/>
    if pig is :sow | :piglet {
      <path
        d="M-27 -19Q-17 -26 -4 -26Q2 -12 -11 -8Q-25 -6 -27 -19ZM-31 6Q-23 -1 -17 7Q-15 16 -24 15Q-30 13 -31 6Z"
        fill="#6b4048"
        stroke="none"
      />
    }
    <rect x="54" y="-12" width="11" height="20" rx="5.5" fill="#ee8593"/>
    <path d="M60 -6V-4M60 0V2M36 4Q41 8 46 4" fill="none" stroke-width="2"/>
    <path d="M17 -20Q12 -33 18 -40Q31 -35 32 -21" fill="#ee8593"/>
    <circle cx="29" cy="0" r="5" fill="#ee8593" stroke="none" opacity="0.7"/>
    <circle cx="39" cy="-9" r="3.2" fill={outline} stroke="none"/>
  </g>
}

view Leg(x: Int, swing: Int) {
  <g transform="translate({x} 16) rotate({swing})">
    <path d="M-6 0L-4 24H4L6 0Z"/>
    <path d="M-4 21V24H4V21Z" fill={outline}/>
  </g>
}
