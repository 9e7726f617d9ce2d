<svg xmlns="http://www.w3.org/2000/svg" viewBox="0 0 32 32">
  <rect width="32" height="32" rx="7" fill="#2f86b0"/>
  <path d="M10 4h12l2 22 3 6H5l3-6z" fill="#aebbb4"/>
  <path d="M10 10h5v4h-5zM17 10h5v4h-5zM12 23h8v2h-8z" fill="#3d4443"/>
  <path d="M15 10h2l2 10h-6z" fill="#dde6df"/>
</svg>
