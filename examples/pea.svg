<svg xmlns="http://www.w3.org/2000/svg" width="1106" height="434" viewBox="0 0 1106 434">
<style>
text { font-family: Helvetica, Arial, sans-serif; font-size: 14px; fill: #33302a }
.name { font-size: 22px; font-weight: bold }
.date { font-size: 16px; font-weight: bold; text-anchor: middle }
.faint { font-size: 14px; font-weight: normal; fill: #7b7568 }
.order-0 { color: #5b4630; stroke-width: 4.5 }
.order-1 { color: #2b7a4b; stroke-width: 3.2 }
.order-2 { color: #1f74b0; stroke-width: 2.4 }
.order-3 { color: #7d52b3; stroke-width: 2.4 }
.order-4 { color: #b0407a; stroke-width: 2.4 }
.order-5 { color: #7a7a1e; stroke-width: 2.4 }
.axis, .swelling { fill: none; stroke: currentColor; stroke-linecap: round }
.swelling { stroke-width: 8 }
.leaf { fill: #62b15d; stroke: #2c6b33 }
.bud { fill: #2f5d34; stroke: #2f5d34 }
.flower { fill: #ec5f9b; stroke: #a12560 }
.unobserved { fill: #ffffff; stroke: #4d6275; stroke-dasharray: 2.5 1.5 }
.unobserved .axis, .unobserved .swelling { stroke-dasharray: 7 6; stroke-linecap: butt }
.shed, .cut { fill: #f3e4d3; stroke: #d6b592 }
.shed .axis, .shed .swelling, .cut .axis, .cut .swelling { stroke: #e2c9ac }
.stem { stroke-dasharray: none }
.stem.seen, .stem.new { fill: #ffffff; stroke: #33302a }
.glow { fill: none; stroke: #ffdf5e; stroke-width: 9; stroke-linecap: round; stroke-linejoin: round }
</style>
<defs>
<path id="leaf" d="M0 0V-6C-7-10-5.5-20 0-26C5.5-20 7-10 0-6V-19"/>
<path id="bud" d="M0 0V-7C-4.5-9-3-15 0-18C3-15 4.5-9 0-7"/>
<g id="flower"><path d="M0 0V-14" stroke-width="1.4"/><path d="M-2.4-21.2A3 3 0 1 1 2.4-21.2A3 3 0 1 1 3.8-16.8A3 3 0 1 1 0-14A3 3 0 1 1-3.8-16.8A3 3 0 1 1-2.4-21.2Z"/><circle cy="-18" r="1.9" fill="#ffffff" stroke="none"/></g>
<path id="leaf_glow" class="glow" d="M0-9C-5-12-4-19 0-22.5C4-19 5-12 0-9"/>
<path id="bud_glow" class="glow" d="M0-9C-2-11-1-14 0-15.5C1-14 2-11 0-9"/>
<path id="flower_glow" class="glow" d="M-7.9-20.9A22.4 22.4 0 0 1 7.9-20.9A8.5 8.5 0 1 1-7.9-20.9Z"/>
<circle id="joint" r="2.6" stroke-width="1.1"/>
<path id="scar" d="M-3.5-3.5L3.5 3.5M3.5-3.5L-3.5 3.5" fill="none" stroke="#b3401f" stroke-width="1.8" stroke-linecap="round"/>
<path id="stump" d="M-3-3L3-3V3L-3 3Z" fill="#b3401f" stroke="none"/>
<g id="gap"><path d="M-8 2.5L8-2.5" stroke="#fffdf7" stroke-width="6"/><path d="M-7 5.2L7 .8M-7-.8L7-5.2" stroke="#33302a" stroke-width="1.2"/></g>
</defs>
<rect width="1106" height="434" fill="#fffdf7"/>
<g transform="translate(28 28)">
<g transform="translate(0 15)"><g class="leaf"><use href="#leaf" transform="translate(0 0) rotate(90)"/></g><text x="36" y="5">leaf</text></g>
<g transform="translate(175 15)"><g class="bud"><use href="#bud" transform="translate(0 0) rotate(90)"/></g><text x="36" y="5">bud</text></g>
<g transform="translate(350 15)"><g class="flower"><use href="#flower" transform="translate(0 0) rotate(90)"/></g><text x="36" y="5">flowering</text></g>
<g transform="translate(525 15)"><use href="#leaf_glow" transform="translate(0 0) rotate(90)"/><g class="leaf"><use href="#leaf" transform="translate(0 0) rotate(90)"/></g><text x="36" y="5">new</text></g>
<g transform="translate(700 15)"><g class="leaf unobserved"><use href="#leaf" transform="translate(0 0) rotate(90)"/></g><text x="36" y="5">unobserved</text></g>
<g transform="translate(875 15)"><g class="stem seen order-1"><path class="axis" d="M0 0H26"/><use href="#joint" transform="translate(13 0) rotate(90)"/></g><text x="36" y="5">joint</text></g>
<g transform="translate(0 45)"><g class="leaf shed"><use href="#leaf" transform="translate(0 0) rotate(90)"/><use href="#scar" transform="translate(12 0)"/></g><text x="36" y="5">newly shed</text></g>
<g transform="translate(175 45)"><use href="#scar" transform="translate(12 0)"/><text x="36" y="5">shed earlier</text></g>
<g transform="translate(350 45)"><g class="leaf cut"><use href="#leaf" transform="translate(0 0) rotate(90)"/><use href="#stump" transform="translate(12 0)"/></g><text x="36" y="5">newly cut</text></g>
<g transform="translate(525 45)"><use href="#stump" transform="translate(12 0)"/><text x="36" y="5">cut earlier</text></g>
<g transform="translate(700 45)"><g class="stem seen order-1"><path class="axis" d="M0 0H26"/><path class="swelling" d="M8 0H18"/></g><text x="36" y="5">one crowded joint</text></g>
<g transform="translate(875 45)"><g class="stem seen order-1"><path class="axis" d="M0 0H26"/><use href="#gap" transform="translate(13 0) rotate(90)"/></g><text x="36" y="5">bare joints left out</text></g>
</g>
<g transform="translate(28 116)">
<text class="name" y="22">Pea <tspan class="faint">alternate leaves</tspan></text>
<path d="M0 183H466" stroke="#eee8d8"/><text class="faint" y="179">1</text>
<path d="M0 127H466" stroke="#eee8d8"/><text class="faint" y="123">2</text>
<path d="M0 71H466" stroke="#eee8d8"/><text class="faint" y="67">3</text>
<g class="stage" transform="translate(164 239)">
<path d="M-124 0h192" stroke="#b9a88c" stroke-width="2"/>
<text class="date" x="-28" y="24">2027-03-01</text>
<text text-anchor="end" x="-46" y="46">order 1:</text>
<rect class="order-1" fill="currentColor" x="-40" y="36" width="0" height="11"/>
<text x="-35" y="46">0</text>


<g class="stem seen"><title>main: main stem, seen</title><g class="order-0"><path class="axis" d="M0 0C0 -18 0 -38 0 -56C0 -74 0 -94 0 -112C0 -130 0 -150 0 -168L0 -181"/><use href="#joint" transform="translate(0 -56) rotate(0)"/><use href="#joint" transform="translate(0 -112) rotate(0)"/><use href="#joint" transform="translate(0 -168) rotate(0)"/></g></g>
<g class="leaf seen"><title>L3: leaf on main 3, seen</title><use href="#leaf" transform="translate(0 -168) rotate(-80)"/></g>
<g class="bud seen"><title>F: bud on main 2, seen</title><use href="#bud" transform="translate(0 -112) rotate(33)"/></g>
<g class="leaf seen"><title>L2: leaf on main 2, seen</title><use href="#leaf" transform="translate(0 -112) rotate(80)"/></g>
<g class="bud seen"><title>A: bud on main 1, seen</title><use href="#bud" transform="translate(0 -56) rotate(-45)"/></g>
<g class="leaf seen"><title>L1: leaf on main 1, seen</title><use href="#leaf" transform="translate(0 -56) rotate(-89)"/></g>
</g>
<g class="stage" transform="translate(384 239)">
<path d="M-124 0h192" stroke="#b9a88c" stroke-width="2"/>
<text class="date" x="-28" y="24">2027-03-08 <tspan class="faint">partial</tspan></text>
<text text-anchor="end" x="-46" y="46">order 1:</text>
<rect class="order-1" fill="currentColor" x="-40" y="36" width="8" height="11"/>
<text x="-27" y="46">1</text>

<use href="#leaf_glow" transform="translate(-56 -112) rotate(-125)"/><use href="#flower_glow" transform="translate(0 -112) rotate(33)"/><path class="glow" d="M0 -56C-18 -74 -38 -94 -56 -112L-65.2 -121.2"/>
<g class="stem new"><title>A: order 1 stem on main 1, new</title><g class="order-1"><path class="axis" d="M0 -56C-18 -74 -38 -94 -56 -112L-65.2 -121.2"/><use href="#joint" transform="translate(-56 -112) rotate(-45)"/></g></g>
<g class="stem unobserved"><title>main: main stem, unobserved</title><g class="order-0"><path class="axis" d="M0 0C0 -18 0 -38 0 -56C0 -74 0 -94 0 -112C0 -130 0 -150 0 -168L0 -181"/><use href="#joint" transform="translate(0 -56) rotate(0)"/><use href="#joint" transform="translate(0 -112) rotate(0)"/><use href="#joint" transform="translate(0 -168) rotate(0)"/></g></g>
<g class="leaf new"><title>L4: leaf on A 1, new</title><use href="#leaf" transform="translate(-56 -112) rotate(-125)"/></g>
<g class="leaf cut"><title>L3: leaf on main 3, cut</title><use href="#leaf" transform="translate(0 -168) rotate(-80)"/><use href="#stump" transform="translate(-11.8 -170.1)"/></g>
<g class="flower new"><title>F: flower on main 2, new</title><use href="#flower" transform="translate(0 -112) rotate(33)"/></g>
<g class="leaf unobserved"><title>L2: leaf on main 2, unobserved</title><use href="#leaf" transform="translate(0 -112) rotate(80)"/></g>
<g class="leaf shed"><title>L1: leaf on main 1, shed</title><use href="#leaf" transform="translate(0 -56) rotate(-89)"/><use href="#scar" transform="translate(-12 -56.2)"/></g>
</g>
</g>
</svg>
