rect { fill: var(--shade); shape-rendering: crispEdges }
i { width: .8rem; height: .8rem; border-radius: 2px; background: var(--shade) }
.missing { --shade: light-dark(#c5ccd6, #454d59) }
