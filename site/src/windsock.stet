// The windsock on the counter, which stands out further the harder the breeze blows.
import ./flight { Breeze }
import ./words { breeze_words }

pub view Windsock(breeze: Breeze) {
  live droop = [82, 52, 26, 2][breeze.abs()]

  <g class="windsock" class.blowing={breeze != 0} transform="translate(-520 1034)">
    <path class="pole" d="M 0 0 V -166"/>
    <g transform="translate(0 -150) scale({if breeze < 0 { -1 } else { 1 }} 1) rotate({@droop})">
      <g class="sock">
        <path class="cloth" d="M 6 -20 L 122 -9 V 9 L 6 20 Z"/>
        <path
          class="bands"
          d="M 29 -18 l 23 2.4 V 15.6 L 29 18 Z M 76 -13.4 l 23 2.2 V 11.2 L 76 13.4 Z"
        />
      </g>
    </g>
    <circle class="knob" cy="-170" r="9"/>
    <ellipse class="knob" rx="26" ry="10"/>
  </g>
  <text class="forecast" x="-660" y="1088">{breeze_words(breeze)}</text>
}
