// A drawing of a horse in a field, with its own coat and marking. portrait.css has the colors.
import ../../share/profile { Coat, Marking }

const head_and_neck =
  "M116 33C106 36 99 45 94 56C87 71 75 86 65 99C58 108 60 118 68 121C73 126 83 125 87 118"
    + "C91 112 97 108 104 105C115 104 124 98 128 90C135 108 134 136 122 160H226C220 104 186 40 132 33Z"

const mane = "M128 30C188 28 228 98 234 160H206Q212 146 194 132Q199 130 200 124Q196 110 180 102"
  + "Q185 99 185 93Q178 80 162 75Q166 71 165 66Q156 56 141 54Q143 44 128 40Z"

pub view Portrait(coat: Coat, marking: Marking) {
  <svg
    class="portrait coat-{coat.name}"
    viewBox="-40 0 360 160"
    preserveAspectRatio="xMidYMax slice"
    aria-hidden="true"
  >
    <circle class="sun" cx="46" cy="38" r="15"/>
    <path class="hill" d="M-40 118Q20 92 110 122T320 96V160H-40Z"/>
    <path class="hill" d="M-40 146Q80 120 180 138T320 128V160H-40Z"/>
    <path
      class="fence"
      d="M-40 134H320M-40 148H320M-14 126V160M46 126V160M106 126V160M286 126V160"
    />
    <path class="mane" d="M108 40C103 30 102 21 104 13C112 19 117 27 118 35Z"/>
    <path class="coat" d={head_and_neck}/>
    <path
      class="shade"
      d="M104 105C122 102 132 88 131 72C140 86 139 104 133 122Q132 102 128 90C124 98 115 104 104 105Z"
    />
    <path
      class="shade"
      d="M68 95C58 106 58 118 68 121C73 126 83 125 87 118L90 114C88 103 79 96 68 95Z"
    />
    if marking is :star { <path class="marking" d="M99 50L102 58L94 66L93 59Z"/> }
    if marking is :blaze {
      <path class="marking" d="M99 47L103 54C94 72 80 90 63 103C74 88 87 71 94 56Z"/>
    }
    <path class="mane" d={mane}/>
    <path class="coat" d="M117 40C113 28 114 17 119 8C127 16 132 27 130 41Z"/>
    <path class="shade" d="M121 35C118 28 118 22 120 17C124 22 126 28 125 35Z"/>
    <path
      class="mane"
      d="M118 31C104 31 94 41 92 53Q99 50 102 45Q103 50 101 53C110 49 117 41 118 31Z"
    />
    <ellipse class="eye" cx="105" cy="64" rx="4.2" ry="3.6"/>
    <circle class="marking" cx="103.8" cy="62.8" r="1.1"/>
    <path class="lines" d="M68 108Q69 103 73 104M69 120Q76 119 81 114"/>
  </svg>
}

// A large portrait, with something beside it.
pub view BesidePortrait(coat: Coat, marking: Marking, children: view()) {
  <div class="beside-portrait">
    <div class="frame"><Portrait coat={coat} marking={marking}/></div>
    <div class="stack">children()</div>
  </div>
}
