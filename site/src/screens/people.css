#contingents { margin-top: 1.5rem; outline: none; scroll-margin-top: 4rem }
