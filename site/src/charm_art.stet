// Draws one charm: an enamel shape with a gold rim, a ring to hang by, and its letter.
import ./bracelet { Charm, capital }
import ./keepsakes { Keepsake }

pub view CharmArt(charm: Charm) {
  keepsake = keepsakes.keepsake(charm.serial)

  <svg class="charm-art" viewBox="0 0 100 100" aria-hidden="true">
    <path class="hanger" d="M50 2V40"/>
    <circle class="hanger" cx="50" cy="-5" r="7"/>
    <path class="rim" d={outline(keepsake)} fill={keepsake.enamel}/>
    <path d={outline(keepsake)} fill="url(#gloss)"/>
    <text x="50" y="71">{capital(charm.letter)}</text>
  </svg>
}

// The page draws these once, and every charm refers to them.
pub view Paints() {
  <svg class="paints" aria-hidden="true">
    <linearGradient id="gold" x1="0" y1="0" x2="1" y2="1">
      <stop offset="0" stop-color="#fff1bd"/>
      <stop offset="0.45" stop-color="#dba94d"/>
      <stop offset="0.7" stop-color="#f5d68a"/>
      <stop offset="1" stop-color="#a26d24"/>
    </linearGradient>
    <radialGradient id="gloss" cx="0.3" cy="0.2" r="0.95">
      <stop offset="0" stop-color="#fff" stop-opacity="0.7"/>
      <stop offset="0.4" stop-color="#fff" stop-opacity="0"/>
      <stop offset="1" stop-color="#4a1f3d" stop-opacity="0.25"/>
    </radialGradient>
  </svg>
}

// Each shape fits a square of 100, and leaves its middle clear for the letter.
table outline(keepsake: Keepsake) -> Str {
  :sun      => "M50 4l10 13 15-6 2 16 16 2-6 15 12 9-12 10 6 15-16 2-2 16-15-6-10 11-10-11-15 6-2-16-16-2 6-15L1 53l12-9-6-15 16-2 2-16 15 6z"
  :heart    => "M50 97C22 77 4 60 4 37C4 12 36 4 50 26C64 4 96 12 96 37C96 60 78 77 50 97z"
  :star     => "M50 4l18 26 30 9-19 26 1 31-30-10-30 10 1-31L2 39l30-9z"
  :balloon  => "M50 6C74 6 89 24 89 45C89 68 70 85 55 90l5 9H40l5-9C30 85 11 68 11 45C11 24 26 6 50 6z"
  :cloud    => "M24 86A21 21 0 0 1 17 45A17 17 0 0 1 33 27A23 23 0 0 1 79 40A23 23 0 0 1 76 86z"
  :bear     => "M36 19Q50 14 64 19A15 15 0 1 1 86 38C102 70 80 95 50 95S-2 70 14 38A15 15 0 1 1 36 19z"
  :fish     => "M2 55Q14 28 38 22L58 10l3 14Q74 30 81 44L98 28Q92 55 98 82L81 66Q70 89 44 89T2 55z"
  :apple    => "M50 24Q54 2 76 5Q74 17 62 20C104 14 100 70 76 91Q64 100 50 93Q36 100 24 91C-4 66 0 6 50 24z"
  :tooth    => "M50 16C76 0 96 16 90 44C86 62 84 98 70 98C62 98 62 81 50 81S38 98 30 98C16 98 14 62 10 44C4 16 24 0 50 16z"
  :kite     => "M50 4L94 47L50 102L6 47z"
  :cat      => "M12 8L36 23Q50 19 64 23L88 8l2 36C101 76 78 94 50 94S-1 76 10 44z"
  :shell    => "M30 96l2-10L6 62Q-2 46 12 38Q12 18 33 19Q50 0 67 19Q88 18 88 38Q102 46 94 62L68 86l2 10z"
  :crown    => "M4 20L30 36L50 8L70 36L96 20L86 90H14z"
  :house    => "M50 5L70 21V12H82V31L97 44H87V93H13V44H3z"
  :book     => "M50 22Q72 8 95 18V86Q72 78 50 92Q28 78 5 86V18Q28 8 50 22z"
  :pick     => "M50 11C74 11 93 18 93 36C93 58 66 99 50 99S7 58 7 36C7 18 26 11 50 11z"
  :shield   => "M50 6Q68 20 90 18V50Q90 82 50 99Q10 82 10 50V18Q32 20 50 6z"
  :flower   => "M31 27A19 19 0 1 1 69 27A20 20 0 1 1 81 64A20 20 0 1 1 50 87A20 20 0 1 1 19 64A20 20 0 1 1 31 27z"
  :camera   => "M12 26H28L35 13H65L72 26H88Q96 26 96 34V80Q96 88 88 88H12Q4 88 4 80V34Q4 26 12 26z"
  :leaf     => "M92 10C102 66 72 100 22 89L10 99L5 94L14 82C0 36 32 6 92 10z"
  :suitcase => "M33 25V16Q33 10 39 10H61Q67 10 67 16V25H87Q95 25 95 33V82Q95 90 87 90H82v5H72v-5H28v5H18v-5H13Q5 90 5 82V33Q5 25 13 25zM41 25H59V18H41z"
}
