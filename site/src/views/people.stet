// The weaver and the apprentice. Each faces right, with the ground at the origin.

const skin: Literal = "#6a3d24"
const trousers: Literal = "#2b2f4a"

view Head(y: Int, hair: Literal) {
  <g transform="translate(1 {y})">
    <path d="M-1 4v10" stroke={skin} stroke-width="6"/>
    <circle r="9.5" fill={skin}/>
    <path d="M-9 4A10.2 10.2 0 0 1 8-7Q0-6-2-1Q-4 4-9 4z" fill={hair}/>
  </g>
}

pub view Seated(shirt: Literal, hair: Literal) {
  <g fill="none" stroke-linecap="round" stroke-linejoin="round">
    <path d="M29-3h9" stroke={skin} stroke-width="5"/>
    <path d="M0-28l25-4l4 25" stroke={trousers} stroke-width="10"/>
    <Head y={-76} hair={hair}/>
    <path d="M-2-33l2-22" stroke={shirt} stroke-width="19"/>
    <path d="M2-56l11 13l21-5" stroke={skin} stroke-width="6"/>
    <path d="M1-57l5 6" stroke={shirt} stroke-width="9"/>
  </g>
}

pub view Standing(shirt: Literal, hair: Literal, is_walking: Bool) {
  <g class.walking={is_walking} fill="none" stroke-linecap="round">
    <g class="limb"><Leg/></g>
    <g class="limb opposite"><Leg/></g>
    <Head y={-88} hair={hair}/>
    <path d="M0-44v-23" stroke={shirt} stroke-width="19"/>
    <g class="limb arm">
      <path d="M0-66l2 27" stroke={skin} stroke-width="6"/>
      <path d="M0-68v8" stroke={shirt} stroke-width="9"/>
    </g>
  </g>
}

view Leg() {
  <path d="M0-2h8" stroke={skin} stroke-width="5"/>
  <path d="M0-40v32" stroke={trousers} stroke-width="9"/>
}
