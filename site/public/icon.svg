<svg xmlns="http://www.w3.org/2000/svg" viewBox="0 0 32 32">
  <path d="M16 2 2 14v16h28V14z" fill="#33444f"/>
  <path d="M2 21h28v9H2z" fill="#1b8fc9"/>
  <path d="m18 8-7 11h4l-1 8 7-11h-4z" fill="#ffc53d"/>
</svg>
