if order is paid:
    ship order
elif order is late:
    remind customer
else:
    wait
