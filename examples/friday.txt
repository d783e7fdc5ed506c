need 2: every Friday, 6pm to 8am
Ana: every Friday, 10pm to 6am
Ben: every Friday, 5pm to 2am
