/* On a tablet the bar is still along the top, where a conservator's six links need all its room. */
@media (width < 70rem) { .own-name { display: none } }
@media (48rem <= width < 64rem) { .brand span, header > nav :global(svg) { display: none } }
