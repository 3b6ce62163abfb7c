<svg xmlns="http://www.w3.org/2000/svg" viewBox="-16 -16 32 32" fill="none" stroke="#c98a2e">
  <circle r="13.5" stroke-width="4"/>
  <path d="M0-13V13M-11.3-6.5 11.3 6.5M-11.3 6.5 11.3-6.5" stroke-width="2.5"/>
</svg>
