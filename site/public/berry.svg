<svg xmlns="http://www.w3.org/2000/svg" viewBox="-14 -15 28 28">
  <path fill="#5d9a4c" d="M0-7q-9-9-13-1q6 5 13 1q5-10 12-5q-3 7-12 5"/>
  <g fill="#7b3192" stroke="#2c0f36">
    <circle cx="-4" cy="-4" r="4"/><circle cx="4" cy="-4" r="4"/>
    <circle cx="-5" cy="2" r="4"/><circle cx="5" cy="2" r="4"/>
    <circle cx="-2.5" cy="7" r="4"/><circle cx="2.5" cy="7" r="4"/>
    <circle cy="1" r="4"/>
  </g>
</svg>
