<svg xmlns="http://www.w3.org/2000/svg" width="80" height="80" fill="none" stroke="#e6b455" stroke-opacity=".05">
  <path d="M40 0l11.7 11.7h16.6v16.6L80 40 68.3 51.7v16.6H51.7L40 80 28.3 68.3H11.7V51.7L0 40l11.7-11.7V11.7h16.6z"/>
</svg>
