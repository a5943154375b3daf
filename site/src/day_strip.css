.day-strip { display: grid; gap: .6rem }
.lane p { display: flex; justify-content: space-between; gap: 1rem; max-width: none; margin: 0 0 .15rem; font-size: .9rem }
.lane small { color: var(--muted-foreground); white-space: nowrap }
.together { padding-top: .6rem; border-top: 1px dashed var(--input); font-weight: 600 }
.track { position: relative; height: 1.7rem; border-radius: 4px; background: var(--secondary); overflow: hidden }

.spell {
  position: absolute;
  inset-block: 0;
  display: grid;
  place-content: center;
  min-width: 2px;
  background: var(--shade);
  color: var(--on-shade);
  font-size: .8rem;
  box-shadow: 1px 0 var(--card), -1px 0 var(--card);
  container-type: inline-size;
}

/* A figure that was cut short would be misread, so a narrow spell leaves it to the tooltip. */
@container (width < 2.2rem) { .spell b { display: none } }

.axis { position: relative; height: 1.1rem; margin-top: -.35rem; color: var(--muted-foreground) }
.axis small { position: absolute; translate: -50%; white-space: nowrap; font-size: .75rem }
.axis .at-start { translate: 0 }
.axis .at-end { translate: -100% }
