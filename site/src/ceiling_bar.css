.ceiling-bar { padding-bottom: 0.75rem; border-bottom: 1px solid var(--border) }
.bar { column-gap: 0.5rem }
#search-status { outline: none }
#search-status p { margin-top: 0.5rem }
