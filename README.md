# Childcare Subsidy Cliff Chart

A command that graphs what a family keeps as its earnings rise, and finds the exact places where a
raise would leave it worse off.
