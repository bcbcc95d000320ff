<svg xmlns="http://www.w3.org/2000/svg" viewBox="0 0 1440 400">
  <defs>
    <g id="tent">
      <ellipse cx="22" cy="1" rx="66" ry="6" fill="#1d3b1f" opacity=".18"/>
      <path d="M0-54h46L80 0H-36z"/>
      <path d="M0-54h46L80 0H36z" fill="#000" opacity=".16"/>
      <path d="M0-38 13 0h-26z" fill="#33291f"/>
    </g>
    <g id="sheep">
      <path d="M-7 0v-7M7 0v-7" stroke="#3a352e" stroke-width="2.5"/>
      <rect x="-14" y="-21" width="28" height="17" rx="8.5" fill="#fffdf5"/>
      <ellipse cx="15" cy="-16" rx="5.5" ry="4.5" fill="#3a352e"/>
    </g>
    <g id="tree">
      <path d="M0 0v-34" stroke="#5d4630" stroke-width="7"/>
      <g fill="#41773f">
        <circle cx="-17" cy="-42" r="20"/><circle cx="17" cy="-44" r="21"/><circle cy="-63" r="23"/>
      </g>
    </g>
  </defs>
  <circle cx="1190" cy="78" r="50" fill="#f9d988"/>
  <path d="M0 150 110 72l55 28 95-78 105 88 70-22 150 86 210-30 160-62 80 40 70-20 130 52 100-58 105 54v250H0z" fill="#a7bfb9"/>
  <path d="M0 200q180-70 400-8t480-4 560 4v208H0z" fill="#9dbd84"/>
  <path d="M170 168q20 50-50 100M420 198q-40 30-20 70M1040 164q-10 40 60 90M1290 172q-40 40-30 80" fill="none" stroke="#7ba268" stroke-width="5" stroke-linecap="round" stroke-dasharray="1 7"/>
  <g transform="translate(1120 206)">
    <path d="M0 0v-30h84V0zM6-44v-14h9v14zM69-44v-14h9v14z" fill="#fffaf0"/>
    <path d="M-5-28 5-48h74l10 20z" fill="#57616b"/>
    <path d="M36 0v-20h12V0z" fill="#b23a30"/>
    <path d="M12-20h11v10H12zM61-20h11v10H61z" fill="#57616b"/>
  </g>
  <path d="M0 250q300-50 680 8t760-18v160H0z" fill="#80ad62"/>
  <path d="M0 330q380-50 760-8t680-14v92H0z" fill="#6a9d52"/>
  <use href="#tree" x="60" y="270"/><use href="#tree" x="1390" y="276"/><use href="#tree" x="1010" y="282"/>
  <use href="#sheep" x="250" y="212"/><use href="#sheep" x="310" y="222"/><use href="#sheep" x="1290" y="236"/><use href="#sheep" x="840" y="246"/>
  <use href="#tent" x="170" y="330" fill="#e9a13b"/>
  <use href="#tent" x="400" y="362" fill="#d55b45"/>
  <use href="#tent" x="700" y="376" fill="#f6ecd2"/>
  <use href="#tent" x="1000" y="366" fill="#4f8fb0"/>
  <use href="#tent" x="1230" y="338" fill="#9b6aa6"/>
</svg>
