<svg xmlns="http://www.w3.org/2000/svg" viewBox="-26 6 52 52" fill="#2c8a69">
  <g id="half">
    <path d="m3 13 4-4M7 21l7-3 1-7M9 30l7 2 2 7M8 40l7 6-1 10" fill="none" stroke="#2c8a69" stroke-width="3" stroke-linecap="round"/>
    <path d="M-.2 10c4 0 5 3 5 6 4 1 6 5 6 9 1.5 2 2 6 2 10 0 10-6 16-13 16z"/>
  </g>
  <use href="#half" transform="scale(-1 1)"/>
</svg>
