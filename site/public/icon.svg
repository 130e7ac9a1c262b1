<svg xmlns="http://www.w3.org/2000/svg" viewBox="0 0 32 32">
  <circle cx="16" cy="16" r="16" fill="#14353a"/>
  <path d="M8 8h16l-2 9H10z" fill="#ffc233"/>
  <circle cx="12" cy="19" r="2.5" fill="#fff6e0"/>
  <circle cx="20" cy="19" r="2.5" fill="#fff6e0"/>
  <path d="M4 22.5l24 1.5" stroke="#e0432f" stroke-width="3" stroke-linecap="round"/>
</svg>
