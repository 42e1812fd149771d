<svg xmlns="http://www.w3.org/2000/svg" width="160" height="22" viewBox="0 0 160 22">
  <path d="M6 1.4 26 4.2 14 17Z" fill="#d1335b"/>
  <path d="M38 5.3 58 6.5 47 20Z" fill="#f5b335"/>
  <path d="M70 6.9H90L80 21Z" fill="#3aa896"/>
  <path d="M102 6.5 122 5.3 113 20Z" fill="#5aa9e6"/>
  <path d="M134 4.2 154 1.4 146 17Z" fill="#9b7ae0"/>
  <path d="M0 .5Q80 13 160 .5" fill="none" stroke="#9a938a"/>
</svg>
