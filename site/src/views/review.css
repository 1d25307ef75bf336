.review { margin-top: 0.9rem; scroll-margin: 0.5rem; padding: 0.7rem 0.8rem 0.9rem; rotate: -0.6deg; background: white; box-shadow: 0 2px 8px #0003; text-align: center }
small { display: block; border-bottom: 3px double; font-family: var(--font-heading); letter-spacing: 0.2em; text-transform: uppercase }
h3 { margin: 0.4rem 0 0.2rem; font-size: 1.6rem }
p { margin: 0; font: 1.05rem/1.3 var(--font-heading) }
.stars { color: #c98a12; white-space: nowrap }

@variant small-review {
  h3 { font-size: 1.2rem }
  p { font-size: 0.9rem }
}
