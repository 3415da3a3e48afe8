<svg xmlns="http://www.w3.org/2000/svg" width="1292" height="596" viewBox="-905 -273 1292 596" font-family="Helvetica, Arial, 'Liberation Sans', sans-serif" stroke-linecap="round" stroke-linejoin="round">
<title>Delays at the Consulate-General</title>
<rect x="-905" y="-273" width="1292" height="596" fill="#f1f7fa"/>
<line id="bone-5" x1="-261.5" y1="-75" x2="-275.5" y2="-103" stroke="#1d3557" stroke-width="1.375"/>
<line id="bone-4" x1="-191.5" y1="-75" x2="-331.5" y2="-75" stroke="#1d3557" stroke-width="1.75"/>
<line id="bone-3" x1="-170" y1="-32" x2="-228.5" y2="-149" stroke="#1d3557" stroke-width="2.5"/>
<line id="bone-2" x1="-73" y1="-32" x2="-478" y2="-32" stroke="#1d3557" stroke-width="3.5"/>
<line id="bone-1" x1="-57" y1="0" x2="-158.5" y2="-203" stroke="#1d3557" stroke-width="6"/>
<line id="bone-7" x1="-105" y1="32" x2="-133" y2="32" stroke="#1d3557" stroke-width="3.5"/>
<line id="bone-8" x1="-128" y1="78" x2="-156" y2="78" stroke="#1d3557" stroke-width="3.5"/>
<line id="bone-6" x1="-143.5" y1="109" x2="-89" y2="0" stroke="#1d3557" stroke-width="6"/>
<line id="bone-0" x1="0" y1="0" x2="-602" y2="0" stroke="#1d3557" stroke-width="10"/>
<g id="card-5"><polygon points="-221.5,-103 -329.5,-103 -344.5,-133 -236.5,-133" fill="#ffffff" stroke="#c2185b" stroke-width="3" stroke-dasharray="none"/>
<path d="M-326,-118 l12,-12 h0 l12,12 l-12,12 h0Z" fill="#c2185b"/>
<text x="-317.5" y="-114" font-size="11" font-weight="bold" fill="#ffffff" textLength="7" lengthAdjust="spacingAndGlyphs">4</text>
<text x="-294" y="-114" font-size="12" font-weight="normal" fill="#1d3557" textLength="53" lengthAdjust="spacingAndGlyphs">Old forms</text>
</g>
<g id="card-4"><polygon points="-318,-48 -470,-48 -497,-102 -345,-102" fill="#ffd866" stroke="#b98900" stroke-width="1" stroke-dasharray="none"/>
<rect x="-472.5" y="-85" width="20" height="20" rx="10" fill="#fff3cc"/>
<text x="-466" y="-71" font-size="11" font-weight="bold" fill="#1d3557" textLength="7" lengthAdjust="spacingAndGlyphs">3</text>
<text x="-452" y="-86" font-size="12" font-weight="normal" fill="#1d3557" textLength="76" lengthAdjust="spacingAndGlyphs">Non-machine-</text>
<text x="-444.5" y="-71" font-size="12" font-weight="normal" fill="#1d3557" textLength="47" lengthAdjust="spacingAndGlyphs">readable</text>
<text x="-437" y="-56" font-size="12" font-weight="normal" fill="#1d3557" textLength="53" lengthAdjust="spacingAndGlyphs">passports</text>
<circle cx="-356.5" cy="-75" r="4" fill="#9c4206"/>
<text x="-349.5" y="-71" font-size="11" font-weight="bold" fill="#9c4206" textLength="7" lengthAdjust="spacingAndGlyphs">2</text>
</g>
<g id="card-3"><polygon points="-147.5,-149 -309.5,-149 -328.5,-187 -166.5,-187" fill="#ffffff" stroke="#9db4c6" stroke-width="1" stroke-dasharray="none"/>
<rect x="-308" y="-178" width="20" height="20" rx="10" fill="#e2ebf2"/>
<text x="-301.5" y="-164" font-size="11" font-weight="bold" fill="#1d3557" textLength="7" lengthAdjust="spacingAndGlyphs">2</text>
<text x="-283.75" y="-171.5" font-size="12" font-weight="normal" fill="#1d3557" textLength="111" lengthAdjust="spacingAndGlyphs">Telecommunications</text>
<text x="-276.25" y="-156.5" font-size="12" font-weight="normal" fill="#1d3557" textLength="37" lengthAdjust="spacingAndGlyphs">outage</text>
</g>
<g id="card-2"><polygon points="-470.5,-17 -594.5,-17 -609.5,-47 -485.5,-47" fill="#ffffff" stroke="#46708f" stroke-width="2" stroke-dasharray="5 4"/>
<rect x="-591" y="-42" width="20" height="20" rx="10" fill="#46708f"/>
<text x="-584.5" y="-28" font-size="11" font-weight="bold" fill="#ffffff" textLength="7" lengthAdjust="spacingAndGlyphs">1</text>
<text x="-563" y="-27" font-size="14" font-weight="normal" fill="#1d3557" textLength="48" lengthAdjust="spacingAndGlyphs">Rework</text>
<circle cx="-503" cy="-32" r="4" fill="#9c4206"/>
<text x="-496" y="-28" font-size="11" font-weight="bold" fill="#9c4206" textLength="7" lengthAdjust="spacingAndGlyphs">1</text>
</g>
<g id="card-1"><polygon points="-117.5,-203 -199.5,-203 -216.5,-237 -134.5,-237" fill="#1d3557" stroke="#1d3557" stroke-width="2"/>
<text x="-186" y="-214" font-size="17" font-weight="bold" fill="#ffffff" textLength="38" lengthAdjust="spacingAndGlyphs">Staff</text>
</g>
<g id="card-7"><polygon points="-140.5,47 -264.5,47 -249.5,17 -125.5,17" fill="#ffffff" stroke="#46708f" stroke-width="2" stroke-dasharray="5 4"/>
<rect x="-246" y="22" width="20" height="20" rx="10" fill="#46708f"/>
<text x="-239.5" y="36" font-size="11" font-weight="bold" fill="#ffffff" textLength="7" lengthAdjust="spacingAndGlyphs">1</text>
<text x="-218" y="37" font-size="14" font-weight="normal" fill="#1d3557" textLength="48" lengthAdjust="spacingAndGlyphs">Rework</text>
<circle cx="-158" cy="32" r="4" fill="#9c4206"/>
<text x="-151" y="36" font-size="11" font-weight="bold" fill="#9c4206" textLength="7" lengthAdjust="spacingAndGlyphs">1</text>
</g>
<g id="card-8"><polygon points="-163.5,93 -279.5,93 -264.5,63 -148.5,63" fill="#ffffff" stroke="#c2185b" stroke-width="3" stroke-dasharray="none"/>
<path d="M-261,78 l12,-12 h0 l12,12 l-12,12 h0Z" fill="#c2185b"/>
<text x="-252.5" y="82" font-size="11" font-weight="bold" fill="#ffffff" textLength="7" lengthAdjust="spacingAndGlyphs">4</text>
<text x="-229" y="83" font-size="14" font-weight="normal" fill="#1d3557" textLength="61" lengthAdjust="spacingAndGlyphs">Old forms</text>
</g>
<g id="card-6"><polygon points="-102.5,143 -218.5,143 -201.5,109 -85.5,109" fill="#1d3557" stroke="#1d3557" stroke-width="2"/>
<text x="-188" y="132" font-size="17" font-weight="bold" fill="#ffffff" textLength="71" lengthAdjust="spacingAndGlyphs">Systems</text>
</g>
<g id="card-0"><polygon points="-602,0 -657,-66 -747,-110 -680,0 -747,110 -657,66" fill="#1d3557" stroke="#1d3557" stroke-width="4"/></g>
<g id="head"><path d="M-32,-129 C124,-129 224,-64 249,-6 L207,10 L241,22 C214,64 124,129 -32,129 Q32,0 -32,-129Z" fill="#1d3557" stroke="#1d3557" stroke-width="4"/>
<circle cx="112" cy="-62" r="13" fill="#ffffff"/>
<circle cx="115" cy="-62" r="6" fill="#1d3557"/>
<text x="28" y="-16" font-size="20" font-weight="bold" fill="#ffffff" textLength="127" lengthAdjust="spacingAndGlyphs">Delays at the</text>
<text x="28" y="7" font-size="20" font-weight="bold" fill="#ffffff" textLength="105" lengthAdjust="spacingAndGlyphs">Consulate-</text>
<text x="28" y="30" font-size="20" font-weight="bold" fill="#ffffff" textLength="77" lengthAdjust="spacingAndGlyphs">General</text>
</g>
<g id="key" transform="translate(-849 199)">
<rect x="-20" y="-20" width="1220" height="108" rx="12" fill="#ffffff" stroke="#d3e0ea"/>
<polygon points="0,0 28,0 38,20 10,20" fill="#ffd866" stroke="#b98900" stroke-width="1" stroke-dasharray="none"/>
<text x="52" y="16" font-size="16" font-weight="bold" fill="#1d3557" textLength="117" lengthAdjust="spacingAndGlyphs">Best supported</text>
<rect x="10" y="40" width="20" height="20" rx="10" fill="#fff3cc"/>
<text x="16.5" y="54" font-size="11" font-weight="bold" fill="#1d3557" textLength="7" lengthAdjust="spacingAndGlyphs">3</text>
<text x="52" y="49.5" font-size="14" font-weight="normal" fill="#1d3557" textLength="207" lengthAdjust="spacingAndGlyphs">Non-machine-readable passports</text>
<text x="52" y="64.5" font-size="12" font-weight="normal" fill="#4c657c" textLength="39" lengthAdjust="spacingAndGlyphs">2 votes</text>
<polygon points="400,0 428,0 438,20 410,20" fill="#ffffff" stroke="#1d3557" stroke-width="3" stroke-dasharray="none"/>
<text x="452" y="16" font-size="16" font-weight="bold" fill="#1d3557" textLength="281" lengthAdjust="spacingAndGlyphs">Root causes under several headings</text>
<path d="M408,50 l12,-12 h0 l12,12 l-12,12 h0Z" fill="#c2185b"/>
<text x="416.5" y="54" font-size="11" font-weight="bold" fill="#ffffff" textLength="7" lengthAdjust="spacingAndGlyphs">4</text>
<text x="452" y="49.5" font-size="14" font-weight="normal" fill="#1d3557" textLength="61" lengthAdjust="spacingAndGlyphs">Old forms</text>
<text x="452" y="64.5" font-size="12" font-weight="normal" fill="#4c657c" textLength="121" lengthAdjust="spacingAndGlyphs">Under Staff · Systems</text>
<polygon points="800,0 828,0 838,20 810,20" fill="#ffffff" stroke="#46708f" stroke-width="2" stroke-dasharray="5 4"/>
<text x="852" y="16" font-size="16" font-weight="bold" fill="#1d3557" textLength="181" lengthAdjust="spacingAndGlyphs">Other causes that recur</text>
<rect x="810" y="40" width="20" height="20" rx="10" fill="#46708f"/>
<text x="816.5" y="54" font-size="11" font-weight="bold" fill="#ffffff" textLength="7" lengthAdjust="spacingAndGlyphs">1</text>
<text x="852" y="49.5" font-size="14" font-weight="normal" fill="#1d3557" textLength="48" lengthAdjust="spacingAndGlyphs">Rework</text>
<text x="852" y="64.5" font-size="12" font-weight="normal" fill="#4c657c" textLength="170" lengthAdjust="spacingAndGlyphs">2 places, under Staff · Systems</text>
</g>
</svg>
