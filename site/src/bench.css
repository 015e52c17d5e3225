.closeups { display: grid; grid-template-columns: 22% 76%; justify-content: space-between }
