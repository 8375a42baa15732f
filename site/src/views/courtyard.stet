// The courtyard, with the weaver's loom on the left, the apprentice's on the right, and the cloth
// growing on the wall between them.
import ../rules/cloth { Cloth }
import ../rules/dye { Dye }
import ./band { Bands, band_length }
import ./block { block_height, ground_color }
import ./people { Seated, Standing }
import ./scenery { Scenery }

pub table Spot | description: Str {
  by_weaver    | "You stand by the weaver's loom."
  walking      | "You're walking across it."
  at_own_loom  | "You sit at your own loom."
}

pub view Courtyard(spot: Spot, cloth: Cloth) {
  <svg
    id="courtyard"
    viewBox="0 0 1200 220"
    preserveAspectRatio="xMidYMax slice"
    role="img"
    aria-label="A courtyard in Bonwire. {spot.description}"
  >
    <Scenery/>
    <Hanging cloth={cloth}/>
    <g transform="translate(345 204) scale(-1 1)">
      <StripLoom/>
      <Seated shirt="#fdf6e6" hair="#d9d4cc"/>
    </g>
    <g transform="translate(855 204)">
      <StripLoom/>
      if spot == :at_own_loom { <Seated shirt="#1f4fc4" hair="#1c1917"/> }
    </g>
    if spot != :at_own_loom {
      <g class="apprentice" class.crossing={spot == :walking}>
        <ellipse rx="20" ry="4" fill="#0002"/>
        <Standing shirt="#1f4fc4" hair="#1c1917" is_walking={spot == :walking}/>
      </g>
    }
  </svg>
}

view Hanging(cloth: Cloth) {
  <g transform="translate(535 72) scale(0.48)">
    <rect width={band_length} height={cloth.kind.plan.size * block_height} fill="#f6ead2"/>
    for row in 1..cloth.kind.plan.size {
      <path
        d="M0 {row * block_height}h{band_length}"
        stroke="#b99f72"
        stroke-width="2"
        stroke-dasharray="6"
      />
    }
    <Bands cloth={cloth}/>
  </g>
  <path
    d="M526 71h148M532 71V55M668 71V55"
    stroke="#5b3418"
    stroke-width="3"
    stroke-linecap="round"
  />
}

// The warp runs far out in front of the loom, to a stone on a sled that keeps it taut.
view StripLoom() {
  <ellipse cx="50" rx="85" ry="5" fill="#0002"/>
  <g fill="none" stroke-linecap="round">
    <path d="M-12-8V-118M112-8V-118M-18-112H118" stroke="#8a5a30" stroke-width="4"/>
    <path d="M68-106v16M63-86v78l-22 4M73-86v80l-26 5" stroke="#4a2c17" stroke-width="1.2"/>
    <circle cx="68" cy="-87" r="5" fill="#5b3418"/>
    for dye in Dye.all {
      <path d="M28 {Int(dye) * 2 - 52}H104L272-14" stroke={ground_color(dye)} stroke-width="1.8"/>
    }
    <path d="M63-60v26M73-60v26M50-62v28" stroke="#5b3418" stroke-width="3"/>
    <path d="M-24 0V-112M102 0V-112M-30-106H108M24-38H108" stroke="#6b3f1f" stroke-width="5"/>
    <path d="M-12-21H10M-8-21l-3 21M6-21l3 21" stroke="#5b3418" stroke-width="4"/>
  </g>
  <circle cx="28" cy="-46" r="7" fill="#f7b916" stroke="#d0281c" stroke-width="2.5"/>
  <path d="M268-5q0-20 17-20q20 1 20 20z" fill="#77706a"/>
  <path d="M260-8l6 5h44" fill="none" stroke="#5b3418" stroke-width="4" stroke-linecap="round"/>
}
