label width 40 height 40 dpi 600
press line 0.1 gap 0.1
table
apple size 20
