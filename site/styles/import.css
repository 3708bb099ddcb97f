/* The import's dialog. Only the preview scrolls, so the buttons stay in sight. */
dialog.import {
  width: min(42rem, 94vw);
  max-width: none;
  overflow-wrap: anywhere;

  > h2 { margin-bottom: .75rem }
  h3 { margin: 0 0 .25rem; font-size: .92rem }
  ul { margin: 0 }
}

#import-changes { max-height: 60dvh; overflow-y: auto; outline-offset: 2px }
