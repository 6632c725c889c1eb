.map { display: block; width: 100%; user-select: none; -webkit-tap-highlight-color: transparent }
.carried { pointer-events: none }

/* On a phone, upright or on its side, the markers are enlarged as measures.stet says. That pushes a
   place's mark and its name outwards, so they're moved back in. */
@media (width < 600px), (width < 960px) and (height < 660px) {
  .map {
    --marker-scale: var(--phone-scale);
    --fork-shift: 0 8px;
    --name-shift: 0 calc(-1px * var(--phone-name-lift));
  }
}
