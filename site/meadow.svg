<svg xmlns="http://www.w3.org/2000/svg" viewBox="0 0 750 600">
  <defs>
    <path id="tuft" d="m-6 0-3-8M0 0v-11M6 0l3-8" stroke="#8ab466" stroke-width="2" stroke-linecap="round"/>
    <g id="sheep">
      <path d="M-7 0v-7M7 0v-7" stroke="#3a352e" stroke-width="2.5"/>
      <rect x="-14" y="-21" width="28" height="17" rx="8.5" fill="#fffdf5"/>
      <ellipse cx="15" cy="-16" rx="5.5" ry="4.5" fill="#3a352e"/>
    </g>
    <g id="tree">
      <path d="M0 0v-34" stroke="#5d4630" stroke-width="7"/>
      <circle cx="-17" cy="-42" r="20"/><circle cx="17" cy="-44" r="21"/><circle cy="-63" r="23"/>
    </g>
  </defs>
  <path d="M0 0h250Q160 130 0 160zM750 0H520q70 120 230 150zM0 600V420q70 50 110 180zM750 600V430q-70 50-100 170z" fill="#98bf73"/>
  <ellipse cx="375" cy="320" rx="230" ry="190" fill="#b1d18c"/>
  <g fill="#4f8747">
    <use href="#tree" x="58" y="122"/><use href="#tree" x="700" y="574"/>
  </g>
  <use href="#tree" x="128" y="98" fill="#649a52"/>
  <use href="#sheep" x="625" y="55"/><use href="#sheep" x="690" y="92"/><use href="#sheep" x="48" y="560"/>
  <use href="#tuft" x="230" y="80"/><use href="#tuft" x="520" y="90"/><use href="#tuft" x="60" y="390"/>
  <use href="#tuft" x="690" y="380"/><use href="#tuft" x="350" y="565"/><use href="#tuft" x="400" y="545"/>
  <use href="#tuft" x="375" y="310"/>
</svg>
