<svg xmlns="http://www.w3.org/2000/svg" viewBox="0 0 32 32">
  <circle cx="16" cy="16" r="15" fill="#ffc94d"/>
  <path d="M16 10l5.7 4.1-2.2 6.8h-7l-2.2-6.8z" fill="#d2343c"/>
  <path d="M16 10V1M21.7 14.1l8.6-2.7M19.5 20.9l5.3 7.2M12.5 20.9l-5.3 7.2M10.3 14.1l-8.6-2.7" stroke="#12305a" stroke-width="1.8"/>
</svg>
