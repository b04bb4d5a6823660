/* A badge may have a long name in it. */
.badge { max-width: 100%; height: auto; white-space: normal }
