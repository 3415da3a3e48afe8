<svg xmlns="http://www.w3.org/2000/svg" width="1692" height="651" viewBox="-1072 -176 1692 651" font-family="Helvetica, Arial, 'Liberation Sans', sans-serif" stroke-linecap="round" stroke-linejoin="round">
<title>Late</title>
<rect x="-1072" y="-176" width="1692" height="651" fill="#f1f7fa"/>
<line id="bone-3" x1="-198" y1="-32" x2="-212" y2="-60" stroke="#1d3557" stroke-width="2.5"/>
<line id="bone-2" x1="-73" y1="-32" x2="-323" y2="-32" stroke="#1d3557" stroke-width="3.5"/>
<line id="bone-1" x1="-57" y1="0" x2="-110" y2="-106" stroke="#1d3557" stroke-width="6"/>
<line id="bone-5" x1="-105" y1="32" x2="-133" y2="32" stroke="#1d3557" stroke-width="3.5"/>
<line id="bone-8" x1="-207" y1="96" x2="-235" y2="96" stroke="#1d3557" stroke-width="1.75"/>
<line id="bone-7" x1="-222.5" y1="127" x2="-191" y2="64" stroke="#1d3557" stroke-width="2.5"/>
<line id="bone-6" x1="-121" y1="64" x2="-379" y2="64" stroke="#1d3557" stroke-width="3.5"/>
<line id="bone-4" x1="-175.5" y1="173" x2="-89" y2="0" stroke="#1d3557" stroke-width="6"/>
<line id="bone-0" x1="0" y1="0" x2="-513" y2="0" stroke="#1d3557" stroke-width="10"/>
<g id="card-3"><polygon points="-103,-60 -321,-60 -336,-90 -118,-90" fill="#ffd866" stroke="#c2185b" stroke-width="3" stroke-dasharray="none"/>
<path d="M-317.5,-75 l12,-12 h30 l12,12 l-12,12 h-30Z" fill="#c2185b"/>
<text x="-310.5" y="-71" font-size="11" font-weight="bold" fill="#ffffff" textLength="40" lengthAdjust="spacingAndGlyphs">123456</text>
<text x="-255.5" y="-71" font-size="12" font-weight="normal" fill="#1d3557" textLength="82" lengthAdjust="spacingAndGlyphs">⁧نظام VIS معطل⁩</text>
<circle cx="-161.5" cy="-75" r="4" fill="#9c4206"/>
<text x="-154.5" y="-71" font-size="11" font-weight="bold" fill="#9c4206" textLength="7" lengthAdjust="spacingAndGlyphs">1</text>
<polygon class="star" points="-130.5,-84 -128.25,-77.5 -121.5,-77.25 -127,-73.25 -125,-67 -130.5,-70.75 -136,-67 -134,-73.25 -139.5,-77.25 -132.75,-77.5" fill="#c62828"/>
</g>
<g id="card-2"><polygon points="-315.5,-17 -491.5,-17 -506.5,-47 -330.5,-47" fill="#ffd866" stroke="#46708f" stroke-width="2" stroke-dasharray="5 4"/>
<rect x="-488" y="-42" width="20" height="20" rx="10" fill="#46708f"/>
<text x="-481.5" y="-28" font-size="11" font-weight="bold" fill="#ffffff" textLength="7" lengthAdjust="spacingAndGlyphs">1</text>
<text x="-460" y="-27" font-size="14" font-weight="normal" fill="#1d3557" textLength="99" lengthAdjust="spacingAndGlyphs">Too few officers</text>
<circle cx="-349" cy="-32" r="4" fill="#9c4206"/>
<text x="-342" y="-28" font-size="11" font-weight="bold" fill="#9c4206" textLength="7" lengthAdjust="spacingAndGlyphs">2</text>
</g>
<g id="card-1"><polygon points="-69,-106 -151,-106 -168,-140 -86,-140" fill="#1d3557" stroke="#1d3557" stroke-width="2"/>
<text x="-137.5" y="-117" font-size="17" font-weight="bold" fill="#ffffff" textLength="38" lengthAdjust="spacingAndGlyphs">Staff</text>
</g>
<g id="card-5"><polygon points="-140.5,47 -316.5,47 -301.5,17 -125.5,17" fill="#ffd866" stroke="#46708f" stroke-width="2" stroke-dasharray="5 4"/>
<rect x="-298" y="22" width="20" height="20" rx="10" fill="#46708f"/>
<text x="-291.5" y="36" font-size="11" font-weight="bold" fill="#ffffff" textLength="7" lengthAdjust="spacingAndGlyphs">1</text>
<text x="-270" y="37" font-size="14" font-weight="normal" fill="#1d3557" textLength="99" lengthAdjust="spacingAndGlyphs">Too few officers</text>
<circle cx="-159" cy="32" r="4" fill="#9c4206"/>
<text x="-152" y="36" font-size="11" font-weight="bold" fill="#9c4206" textLength="7" lengthAdjust="spacingAndGlyphs">2</text>
</g>
<g id="card-8"><polygon points="-242.5,111 -386.5,111 -371.5,81 -227.5,81" fill="#ffd866" stroke="#46708f" stroke-width="2" stroke-dasharray="5 4"/>
<rect x="-368" y="86" width="20" height="20" rx="10" fill="#46708f"/>
<text x="-361.5" y="100" font-size="11" font-weight="bold" fill="#ffffff" textLength="7" lengthAdjust="spacingAndGlyphs">2</text>
<text x="-340" y="100" font-size="12" font-weight="normal" fill="#1d3557" textLength="41" lengthAdjust="spacingAndGlyphs">Rework</text>
<circle cx="-287" cy="96" r="4" fill="#9c4206"/>
<text x="-280" y="100" font-size="11" font-weight="bold" fill="#9c4206" textLength="7" lengthAdjust="spacingAndGlyphs">1</text>
<polygon class="star" points="-256,87 -253.75,93.5 -247,93.75 -252.5,97.75 -250.5,104 -256,100.25 -261.5,104 -259.5,97.75 -265,93.75 -258.25,93.5" fill="#c62828"/>
</g>
<g id="card-7"><polygon points="-183.5,157 -291.5,157 -276.5,127 -168.5,127" fill="#ffffff" stroke="#9db4c6" stroke-width="1" stroke-dasharray="none"/>
<rect x="-273" y="132" width="20" height="20" rx="10" fill="#e2ebf2"/>
<text x="-266.5" y="146" font-size="11" font-weight="bold" fill="#1d3557" textLength="7" lengthAdjust="spacingAndGlyphs">3</text>
<text x="-245" y="146" font-size="12" font-weight="normal" fill="#1d3557" textLength="32" lengthAdjust="spacingAndGlyphs">Haste</text>
<polygon class="star" points="-196,133 -193.75,139.5 -187,139.75 -192.5,143.75 -190.5,150 -196,146.25 -201.5,150 -199.5,143.75 -205,139.75 -198.25,139.5" fill="#c62828"/>
</g>
<g id="card-6"><polygon points="-386.5,79 -536.5,79 -521.5,49 -371.5,49" fill="#ffd866" stroke="#46708f" stroke-width="2" stroke-dasharray="5 4"/>
<rect x="-518" y="54" width="20" height="20" rx="10" fill="#46708f"/>
<text x="-511.5" y="68" font-size="11" font-weight="bold" fill="#ffffff" textLength="7" lengthAdjust="spacingAndGlyphs">2</text>
<text x="-490" y="69" font-size="14" font-weight="normal" fill="#1d3557" textLength="48" lengthAdjust="spacingAndGlyphs">Rework</text>
<circle cx="-430" cy="64" r="4" fill="#9c4206"/>
<text x="-423" y="68" font-size="11" font-weight="bold" fill="#9c4206" textLength="7" lengthAdjust="spacingAndGlyphs">1</text>
<polygon class="star" points="-399,55 -396.75,61.5 -390,61.75 -395.5,65.75 -393.5,72 -399,68.25 -404.5,72 -402.5,65.75 -408,61.75 -401.25,61.5" fill="#c62828"/>
</g>
<g id="card-4"><polygon points="-134.5,207 -250.5,207 -233.5,173 -117.5,173" fill="#1d3557" stroke="#1d3557" stroke-width="2"/>
<text x="-220" y="196" font-size="17" font-weight="bold" fill="#ffffff" textLength="71" lengthAdjust="spacingAndGlyphs">Systems</text>
</g>
<g id="card-0"><polygon points="-513,0 -568,-66 -658,-110 -591,0 -658,110 -568,66" fill="#1d3557" stroke="#1d3557" stroke-width="4"/></g>
<g id="head"><path d="M-20,-83 C113,-83 203,-41 226,-6 L184,10 L218,22 C193,41 113,83 -20,83 Q20,0 -20,-83Z" fill="#1d3557" stroke="#1d3557" stroke-width="4"/>
<circle cx="101" cy="-39" r="13" fill="#ffffff"/>
<circle cx="104" cy="-39" r="6" fill="#1d3557"/>
<text x="28" y="7" font-size="20" font-weight="bold" fill="#ffffff" textLength="43" lengthAdjust="spacingAndGlyphs">Late</text>
</g>
<g id="key" transform="translate(-1016 263)">
<rect x="-20" y="-20" width="1620" height="196" rx="12" fill="#ffffff" stroke="#d3e0ea"/>
<polygon points="0,0 28,0 38,20 10,20" fill="#ffffff" stroke="#9db4c6" stroke-width="1" stroke-dasharray="none"/>
<polygon class="star" points="19,1 21.25,7.5 28,7.75 22.5,11.75 24.5,18 19,14.25 13.5,18 15.5,11.75 10,7.75 16.75,7.5" fill="#c62828"/>
<text x="52" y="16" font-size="16" font-weight="bold" fill="#1d3557" textLength="56" lengthAdjust="spacingAndGlyphs">Fix first</text>
<path d="M-7,50 l12,-12 h30 l12,12 l-12,12 h-30Z" fill="#c2185b"/>
<text x="0" y="54" font-size="11" font-weight="bold" fill="#ffffff" textLength="40" lengthAdjust="spacingAndGlyphs">123456</text>
<text x="52" y="49.5" font-size="14" font-weight="normal" fill="#1d3557" textLength="96" lengthAdjust="spacingAndGlyphs">⁧نظام VIS معطل⁩</text>
<text x="52" y="64.5" font-size="12" font-weight="normal" fill="#4c657c" textLength="104" lengthAdjust="spacingAndGlyphs">Rank 1 · 3 backers</text>
<rect x="10" y="84" width="20" height="20" rx="10" fill="#46708f"/>
<text x="16.5" y="98" font-size="11" font-weight="bold" fill="#ffffff" textLength="7" lengthAdjust="spacingAndGlyphs">2</text>
<text x="52" y="93.5" font-size="14" font-weight="normal" fill="#1d3557" textLength="48" lengthAdjust="spacingAndGlyphs">Rework</text>
<text x="52" y="108.5" font-size="12" font-weight="normal" fill="#4c657c" textLength="76" lengthAdjust="spacingAndGlyphs">in a circle with</text>
<rect x="10" y="128" width="20" height="20" rx="10" fill="#e2ebf2"/>
<text x="16.5" y="142" font-size="11" font-weight="bold" fill="#1d3557" textLength="7" lengthAdjust="spacingAndGlyphs">3</text>
<text x="52" y="137.5" font-size="14" font-weight="normal" fill="#1d3557" textLength="37" lengthAdjust="spacingAndGlyphs">Haste</text>
<text x="52" y="152.5" font-size="12" font-weight="normal" fill="#4c657c" textLength="140" lengthAdjust="spacingAndGlyphs">Rank 2 · circle · 1 backer</text>
<polygon points="400,0 428,0 438,20 410,20" fill="#ffd866" stroke="#b98900" stroke-width="1" stroke-dasharray="none"/>
<text x="452" y="16" font-size="16" font-weight="bold" fill="#1d3557" textLength="117" lengthAdjust="spacingAndGlyphs">Best supported</text>
<rect x="410" y="40" width="20" height="20" rx="10" fill="#46708f"/>
<text x="416.5" y="54" font-size="11" font-weight="bold" fill="#ffffff" textLength="7" lengthAdjust="spacingAndGlyphs">1</text>
<text x="452" y="49.5" font-size="14" font-weight="normal" fill="#1d3557" textLength="99" lengthAdjust="spacingAndGlyphs">Too few officers</text>
<text x="452" y="64.5" font-size="12" font-weight="normal" fill="#4c657c" textLength="39" lengthAdjust="spacingAndGlyphs">2 votes</text>
<rect x="410" y="84" width="20" height="20" rx="10" fill="#46708f"/>
<text x="416.5" y="98" font-size="11" font-weight="bold" fill="#ffffff" textLength="7" lengthAdjust="spacingAndGlyphs">2</text>
<text x="452" y="93.5" font-size="14" font-weight="normal" fill="#1d3557" textLength="48" lengthAdjust="spacingAndGlyphs">Rework</text>
<text x="452" y="108.5" font-size="12" font-weight="normal" fill="#4c657c" textLength="33" lengthAdjust="spacingAndGlyphs">1 vote</text>
<path d="M393,138 l12,-12 h30 l12,12 l-12,12 h-30Z" fill="#c2185b"/>
<text x="400" y="142" font-size="11" font-weight="bold" fill="#ffffff" textLength="40" lengthAdjust="spacingAndGlyphs">123456</text>
<text x="452" y="137.5" font-size="14" font-weight="normal" fill="#1d3557" textLength="96" lengthAdjust="spacingAndGlyphs">⁧نظام VIS معطل⁩</text>
<text x="452" y="152.5" font-size="12" font-weight="normal" fill="#4c657c" textLength="33" lengthAdjust="spacingAndGlyphs">1 vote</text>
<polygon points="800,0 828,0 838,20 810,20" fill="#ffffff" stroke="#1d3557" stroke-width="3" stroke-dasharray="none"/>
<text x="852" y="16" font-size="16" font-weight="bold" fill="#1d3557" textLength="281" lengthAdjust="spacingAndGlyphs">Root causes under several headings</text>
<path d="M793,50 l12,-12 h30 l12,12 l-12,12 h-30Z" fill="#c2185b"/>
<text x="800" y="54" font-size="11" font-weight="bold" fill="#ffffff" textLength="40" lengthAdjust="spacingAndGlyphs">123456</text>
<text x="852" y="49.5" font-size="14" font-weight="normal" fill="#1d3557" textLength="96" lengthAdjust="spacingAndGlyphs">⁧نظام VIS معطل⁩</text>
<text x="852" y="64.5" font-size="12" font-weight="normal" fill="#4c657c" textLength="122" lengthAdjust="spacingAndGlyphs">Drives Staff · Systems</text>
<polygon points="1200,0 1228,0 1238,20 1210,20" fill="#ffffff" stroke="#46708f" stroke-width="2" stroke-dasharray="5 4"/>
<text x="1252" y="16" font-size="16" font-weight="bold" fill="#1d3557" textLength="181" lengthAdjust="spacingAndGlyphs">Other causes that recur</text>
<rect x="1210" y="40" width="20" height="20" rx="10" fill="#46708f"/>
<text x="1216.5" y="54" font-size="11" font-weight="bold" fill="#ffffff" textLength="7" lengthAdjust="spacingAndGlyphs">1</text>
<text x="1252" y="49.5" font-size="14" font-weight="normal" fill="#1d3557" textLength="99" lengthAdjust="spacingAndGlyphs">Too few officers</text>
<text x="1252" y="64.5" font-size="12" font-weight="normal" fill="#4c657c" textLength="170" lengthAdjust="spacingAndGlyphs">2 places, under Staff · Systems</text>
<rect x="1210" y="84" width="20" height="20" rx="10" fill="#46708f"/>
<text x="1216.5" y="98" font-size="11" font-weight="bold" fill="#ffffff" textLength="7" lengthAdjust="spacingAndGlyphs">2</text>
<text x="1252" y="93.5" font-size="14" font-weight="normal" fill="#1d3557" textLength="48" lengthAdjust="spacingAndGlyphs">Rework</text>
<text x="1252" y="108.5" font-size="12" font-weight="normal" fill="#4c657c" textLength="132" lengthAdjust="spacingAndGlyphs">2 places, under Systems</text>
</g>
</svg>
