<svg xmlns="http://www.w3.org/2000/svg" viewBox="0 0 28 14" width="28" height="14">
  <g fill="none" stroke="#c9cff0" stroke-opacity=".55">
    <path d="M0 .5h28M0 7l14-6 14 6-14 6z"/>
    <path d="M9 7l5-2.2L19 7l-5 2.2z" fill="#c9cff0" fill-opacity=".55" stroke="none"/>
  </g>
</svg>
