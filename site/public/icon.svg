<svg xmlns="http://www.w3.org/2000/svg" viewBox="-25 0 150 150">
  <path fill="#cf2f35" d="M20 146C11 136 3 124 3 108C3 86 16 72 19 62C21 55 17 48 17 38C17 18 30 4 50 4C70 4 83 18 83 38C83 48 79 55 81 62C84 72 97 86 97 108C97 124 89 136 80 146Z"/>
  <circle fill="#ffe6c9" cx="50" cy="38" r="23"/>
  <circle fill="#ffd873" cx="50" cy="108" r="27"/>
</svg>
