.museum { padding-top: 1rem; }
.museum > header {
  display: flex;
  flex-wrap: wrap;
  align-items: start;
  justify-content: space-between;
  gap: 0.5rem 1rem;
  margin: 0;
}
.museum .row { --gap: 0.25rem; }
h2 .badge { font-family: var(--font-sans); vertical-align: 0.2em; }

.list { margin: 0.5rem 0 0; }
.list li { flex-wrap: wrap; justify-content: space-between; }
.list li > div { flex: 1 0 auto; max-width: 100%; }
.list a { color: var(--primary-text); font-weight: 600; }
