The mill has taken 1,450,000 kg of 10,400,000 kg (13.94%).

Kilograms   Standing  Delivered   Burned     Ahead  Catch up  No right  Status
Rossi      3,750,000    650,000        0    36,539         0         0  even
Singh      1,850,000    150,000        0  -128,846   128,846         0  behind
Nguyen     1,800,000    200,000        0   -78,846         0    78,846  behind
Walker     1,550,000    450,000  250,000   171,154         0         0  ahead, MUST PAUSE

Bins    Offered  Filled  Not supplied  Excused  Forfeited
Rossi       160     130             0       30          0
Singh        80      30            30       20          0
Nguyen       80      40             0        0         40
Walker       80      40             0       40          0
