.titles { margin-block: 10px; padding: 0; font-size: 0.875rem; list-style: none }
.titles li { margin: 0 }
