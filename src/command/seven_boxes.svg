<svg xmlns="http://www.w3.org/2000/svg" width="832" height="1061"
  viewBox="-28 -28 832 1061" font-family="Helvetica, Arial, sans-serif">
<title>Consensus of 2 trees of 12 species</title>
<rect x="-28" y="-28" width="832" height="1061" fill="#fffdf8"/>
<text y="20" font-size="20" font-weight="bold" fill="#33302b">Consensus of 2 trees of 12 species</text>
<g font-size="12" fill="#6b655b">
<text x="0" y="42">A group&#39;s number is how many trees have it. It needs 2 to be drawn (more than half).</text>
<text x="0" y="60">The counts leave out 8 specimens. That gives 2 groups, against 8 with every species in.</text>
<text x="0" y="78">Dashed lines lead to a specimen&#39;s possible homes. A badge is how many trees put it there.</text>
<text x="0" y="96">Colours repeat, so each box has a letter, which its badges show before the count.</text>
<text x="0" y="114">A hollow badge means somewhere inside that fork, but on no branch that&#39;s drawn.</text>
<text x="0" y="132">A clade is named above its branch. In brackets is how many trees give it just the species of that branch.</text>
<text x="0" y="150">A clade is not placed if too few trees give it the drawn species of any one branch.</text>
<text x="0" y="168">In a specimen&#39;s box, a clade&#39;s number is how many trees put the specimen in that clade.</text>
</g>
<g transform="translate(0 190)">
<g id="dashes" fill="none" stroke-dasharray="6 4">
<path d="M171 77C358 77 490 70 546 14" stroke="#b8431a"
  stroke-width="2.0"
  stroke-opacity="0.79"/>
<path d="M171 427C358 427 490 98 546 42" stroke="#17679e"
  stroke-width="2.6"
  stroke-opacity="1.00"/>
<path d="M171 525C358 525 490 126 546 70" stroke="#8a469c"
  stroke-width="2.6"
  stroke-opacity="1.00"/>
<path d="M171 721C358 721 490 154 546 98" stroke="#8a6a00"
  stroke-width="2.6"
  stroke-opacity="1.00"/>
<path d="M171 77C331 77 435 84 491 28" stroke="#b8431a"
  stroke-width="2.0"
  stroke-opacity="0.79"/>
<path d="M171 175C311 175 396 84 452 28" stroke="#23784d"
  stroke-width="2.6"
  stroke-opacity="1.00"/>
<path d="M171 623C261 623 296 140 352 84" stroke="#b8431a"
  stroke-width="2.6"
  stroke-opacity="1.00"/>
<path d="M171 301C223 301 220 112 276 56" stroke="#b02e66"
  stroke-width="2.6"
  stroke-opacity="1.00"/>
</g>
<g id="branches" fill="none" stroke="#33302b" stroke-width="2" stroke-linecap="round">
<path d="M491 14H567"/>
<path d="M491 42H567"/>
<path d="M373 70H567"/>
<path d="M373 98H567"/>
<path d="M297 28H491M491 14V42"/>
<path d="M297 84H373M373 70V98"/>
<path d="M221 56H297M297 28V84"/>
</g>
<g id="species" font-size="14" font-style="italic" fill="#33302b">
<text x="574" y="19">A</text>
<text x="574" y="47">B</text>
<text x="574" y="75">C</text>
<text x="574" y="103">D</text>
</g>
<g id="counts" font-size="11" fill="#33302b">
<rect x="316" y="13" width="7" height="12" fill="#fffdf8"/>
<text x="317" y="23">2</text>
<rect x="316" y="69" width="7" height="12" fill="#fffdf8"/>
<text x="317" y="79">2</text>
</g>
<g id="homes" font-size="11" font-weight="bold" text-anchor="middle">
<rect x="529" y="6" width="35"
  height="16" rx="8" fill="#b8431a" stroke="#b8431a">
<title>S: beside A</title></rect>
<text x="546" y="18" fill="#fffdf8"
  pointer-events="none">a 1</text>
<rect x="529" y="34" width="35"
  height="16" rx="8" fill="#17679e" stroke="#17679e">
<title>T: beside B</title></rect>
<text x="546" y="46" fill="#fffdf8"
  pointer-events="none">d 2</text>
<rect x="529" y="62" width="35"
  height="16" rx="8" fill="#8a469c" stroke="#8a469c">
<title>V: beside C</title></rect>
<text x="546" y="74" fill="#fffdf8"
  pointer-events="none">e 2</text>
<rect x="529" y="90" width="35"
  height="16" rx="8" fill="#8a6a00" stroke="#8a6a00">
<title>W: beside D</title></rect>
<text x="546" y="102" fill="#fffdf8"
  pointer-events="none">g 2</text>
<rect x="474" y="20" width="35"
  height="16" rx="8" fill="#fffdf8" stroke="#b8431a">
<title>S: somewhere among A + B</title></rect>
<text x="491" y="32" fill="#b8431a"
  pointer-events="none">a 1</text>
<rect x="435" y="20" width="35"
  height="16" rx="8" fill="#23784d" stroke="#23784d">
<title>U: beside A + B</title></rect>
<text x="452" y="32" fill="#fffdf8"
  pointer-events="none">b 2</text>
<rect x="335" y="76" width="35"
  height="16" rx="8" fill="#b8431a" stroke="#b8431a">
<title>Z: beside C + D</title></rect>
<text x="352" y="88" fill="#fffdf8"
  pointer-events="none">f 2</text>
<rect x="259" y="48" width="35"
  height="16" rx="8" fill="#b02e66" stroke="#b02e66">
<title>X and Y: beside all 4 species in the tree</title></rect>
<text x="276" y="60" fill="#fffdf8"
  pointer-events="none">c 2</text>
</g>
<g id="specimens" font-size="14" font-style="italic" fill="#fffdf8">
<rect y="35" width="171" height="84" rx="6"
  fill="#b8431a"/>
<text x="10" y="54" font-weight="bold" font-style="normal">a</text>
<text x="33" y="54">S</text>
<text x="33" y="71" font-size="11"
  font-style="normal">2 possible homes</text>
<rect y="385" width="171" height="84" rx="6"
  fill="#17679e"/>
<text x="10" y="404" font-weight="bold" font-style="normal">d</text>
<text x="33" y="404">T</text>
<text x="33" y="421" font-size="11"
  font-style="normal">1 possible home</text>
<rect y="133" width="171" height="84" rx="6"
  fill="#23784d"/>
<text x="10" y="152" font-weight="bold" font-style="normal">b</text>
<text x="33" y="152">U</text>
<text x="33" y="169" font-size="11"
  font-style="normal">1 possible home</text>
<rect y="483" width="171" height="84" rx="6"
  fill="#8a469c"/>
<text x="10" y="502" font-weight="bold" font-style="normal">e</text>
<text x="33" y="502">V</text>
<text x="33" y="519" font-size="11"
  font-style="normal">1 possible home</text>
<rect y="679" width="171" height="84" rx="6"
  fill="#8a6a00"/>
<text x="10" y="698" font-weight="bold" font-style="normal">g</text>
<text x="33" y="698">W</text>
<text x="33" y="715" font-size="11"
  font-style="normal">1 possible home</text>
<rect y="231" width="171" height="140" rx="6"
  fill="#b02e66"/>
<text x="10" y="250" font-weight="bold" font-style="normal">c</text>
<text x="33" y="250">X</text>
<text x="33" y="268">Y</text>
<text x="33" y="285" font-size="11"
  font-style="normal">1 possible home</text>
<rect y="581" width="171" height="84" rx="6"
  fill="#b8431a"/>
<text x="10" y="600" font-weight="bold" font-style="normal">f</text>
<text x="33" y="600">Z</text>
<text x="33" y="617" font-size="11"
  font-style="normal">1 possible home</text>
</g>
<g id="clades" font-size="12" fill="#33302b">
<rect x="333" y="12" width="75" height="14"
  fill="#fffdf8"/>
<text x="334" y="23">Abidae (2)</text>
</g>
<g id="specimen-clades" font-size="12" fill="#fffdf8">
<text x="33" y="93">Clades of S:</text>
<text x="43" y="109">Abidae in 2 of 2</text>
<text x="33" y="443">Clades of T:</text>
<text x="43" y="459">Abidae in 2 of 2</text>
<text x="33" y="191">Clades of U:</text>
<text x="43" y="207">none</text>
<text x="33" y="541">Clades of V:</text>
<text x="43" y="557">none</text>
<text x="33" y="737">Clades of W:</text>
<text x="43" y="753">none</text>
<text x="33" y="307">Clades of X:</text>
<text x="43" y="323">none</text>
<text x="33" y="345">Clades of Y:</text>
<text x="43" y="361">none</text>
<text x="33" y="639">Clades of Z:</text>
<text x="43" y="655">none</text>
</g>
<g id="unplaced" font-size="12" fill="#33302b">
<text x="0" y="799">Not placed:</text>
<text x="10" y="815">Acinae</text>
</g>
</g>
</svg>
