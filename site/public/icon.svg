<svg xmlns="http://www.w3.org/2000/svg" viewBox="0 0 32 32" fill="none" stroke-width="6">
  <path d="M0 10C16 10 16 4 32 4" stroke="#14866d"/>
  <path d="M0 16H32" stroke="#d98a12"/>
  <path d="M0 22C16 22 16 28 32 28" stroke="#c9453b"/>
</svg>
