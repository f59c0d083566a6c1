<svg xmlns="http://www.w3.org/2000/svg" viewBox="-16 -16 32 32">
  <path d="M-11-11h22v22h-22zM0-15.5L15.5 0 0 15.5-15.5 0z" fill="#b4502a"/>
  <path d="M-6 6Q-8-7 6-6 7 8-6 6z" fill="#f8edd8"/>
</svg>
