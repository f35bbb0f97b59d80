<svg xmlns="http://www.w3.org/2000/svg" viewBox="0 0 32 32">
  <path d="M15 15H1A14 14 0 0 1 15 1z" fill="#cf8f16"/>
  <path d="M17 15V1a14 14 0 0 1 14 14z" fill="#c4552f"/>
  <path d="M15 17v14A14 14 0 0 1 1 17z" fill="#4f8f4a"/>
  <path d="M17 17h14a14 14 0 0 1-14 14z" fill="#9a5296"/>
</svg>
