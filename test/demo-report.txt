sunrise completes 1 of 4 applications.
Themes searched: sunrise, classic

Applications:
          own  wrong size  generic  borrowed  missing  unknown
  editor    1           0        0         1        0        0
  files     2           0        0         0        0        0
  mail      0           0        1         1        1        0
  viewer    0           0        0         1        0        0

Alias loops:
  go-back -> go-previous -> go-back

Drawing list:
  1. document-save: completes editor, viewer; helps mail
       draw at 24@2x dark, 32 light
  2. folder-inbox: helps mail
       draw at 32 light
  3. go-back: helps mail
       draw at 32 light (light only: in dark it's an alias of go-previous)
