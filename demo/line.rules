# Rules for demo/line.py. Rows and columns count from 1.
size 80 24

# The kernel shows when the demo has finished a screen, so its titles are enough. Behind a relay,
# each screen that `leads` names would also need a landmark in what's drawn last.
screen "Main menu"
  landmark 1 19 "MAIN MENU"
  leads 1 to Oven
  leads 2 to Status
  leads 3 to Maintenance

screen Oven
  landmark 1 19 OVEN
  field temperature 3 18 5
  field speed 4 18 5
  leads enter esc to "Main menu"

screen Status
  landmark 1 19 STATUS
  leads esc to "Main menu"

screen Maintenance
  landmark 1 19 MAINTENANCE

station baking
  on "Main menu"
    allow 1 2 q
  on Oven
    edit 0-9 . backspace left right
    move tab
    allow enter
    cancel esc
    range temperature 150 220
    range speed 0.5 4
    hide 6 2 78  # the recipe limits
  on Status
    allow esc

station packing
  on "Main menu"
    allow 2 q
  on Status
    allow 1 esc
