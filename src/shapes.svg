<style>
text { font-family: Helvetica, Arial, sans-serif; font-size: 14px; fill: #33302a }
.name { font-size: 22px; font-weight: bold }
.date { font-size: 16px; font-weight: bold; text-anchor: middle }
.faint { font-size: 14px; font-weight: normal; fill: #7b7568 }
.order-0 { color: #5b4630; stroke-width: 4.5 }
.order-1 { color: #2b7a4b; stroke-width: 3.2 }
.order-2 { color: #1f74b0; stroke-width: 2.4 }
.order-3 { color: #7d52b3; stroke-width: 2.4 }
.order-4 { color: #b0407a; stroke-width: 2.4 }
.order-5 { color: #7a7a1e; stroke-width: 2.4 }
.axis, .swelling { fill: none; stroke: currentColor; stroke-linecap: round }
.swelling { stroke-width: 8 }
.leaf { fill: #62b15d; stroke: #2c6b33 }
.bud { fill: #2f5d34; stroke: #2f5d34 }
.flower { fill: #ec5f9b; stroke: #a12560 }
.unobserved { fill: #ffffff; stroke: #4d6275; stroke-dasharray: 2.5 1.5 }
.unobserved .axis, .unobserved .swelling { stroke-dasharray: 7 6; stroke-linecap: butt }
.shed, .cut { fill: #f3e4d3; stroke: #d6b592 }
.shed .axis, .shed .swelling, .cut .axis, .cut .swelling { stroke: #e2c9ac }
.stem { stroke-dasharray: none }
.stem.seen, .stem.new { fill: #ffffff; stroke: #33302a }
.glow { fill: none; stroke: #ffdf5e; stroke-width: 9; stroke-linecap: round; stroke-linejoin: round }
</style>
<defs>
<path id="leaf" d="M0 0V-6C-7-10-5.5-20 0-26C5.5-20 7-10 0-6V-19"/>
<path id="bud" d="M0 0V-7C-4.5-9-3-15 0-18C3-15 4.5-9 0-7"/>
<g id="flower"><path d="M0 0V-14" stroke-width="1.4"/><path d="M-2.4-21.2A3 3 0 1 1 2.4-21.2A3 3 0 1 1 3.8-16.8A3 3 0 1 1 0-14A3 3 0 1 1-3.8-16.8A3 3 0 1 1-2.4-21.2Z"/><circle cy="-18" r="1.9" fill="#ffffff" stroke="none"/></g>
<path id="leaf_glow" class="glow" d="M0-9C-5-12-4-19 0-22.5C4-19 5-12 0-9"/>
<path id="bud_glow" class="glow" d="M0-9C-2-11-1-14 0-15.5C1-14 2-11 0-9"/>
<path id="flower_glow" class="glow" d="M-7.9-20.9A22.4 22.4 0 0 1 7.9-20.9A8.5 8.5 0 1 1-7.9-20.9Z"/>
<circle id="joint" r="2.6" stroke-width="1.1"/>
<path id="scar" d="M-3.5-3.5L3.5 3.5M3.5-3.5L-3.5 3.5" fill="none" stroke="#b3401f" stroke-width="1.8" stroke-linecap="round"/>
<path id="stump" d="M-3-3L3-3V3L-3 3Z" fill="#b3401f" stroke="none"/>
<g id="gap"><path d="M-8 2.5L8-2.5" stroke="#fffdf7" stroke-width="6"/><path d="M-7 5.2L7 .8M-7-.8L7-5.2" stroke="#33302a" stroke-width="1.2"/></g>
</defs>
